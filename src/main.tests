// These tests run the real main on a simulated machine.
import server/scenarios { CommandResult, read_file, run_command, write_file }

const flights = "Long,Short\n2.5,2.0\n2.7,2.3\n2.2,2.1\n"

fn with_tool(scene: fn()) {
  scenarios.run(main, autostart: false, files: [("in", flights)], scene)
}

fn refusal(exit_code: u8, message: Str) -> CommandResult {
  CommandResult { exit_code, stderr: "luck: {message}\n" }
}

// ## Reading a file

test "a file and standard input are read alike" with scenarios {
  with_tool(() => {
    expect run_command("in").exit_code == 0
    expect run_command(each("", "-"), input: flights) == run_command("in")
  })
}

test "a spreadsheet's export is read, with its tabs, blank rows and line endings" with scenarios {
  file = "\u{feff} \r\nLong, s\tShort, s\r\n2.41\t2.18\r\n2.73\t2.44\r\n\r\n2.58\t2.25\r\n"
    + "2.66\t2.29\r\n\t2.52\r\n"
  with_tool(() => {
    ran = run_command("-o out.svg", input: file)
    expect ran.exit_code == 0 and ran.stdout == ""
    expect ran.stderr.contains("5 of 126 shuffles (4.0%)")
  })
}

test "a first row with units is a row of names" with scenarios {
  with_tool(() => {
    ran = run_command("", input: "10 cm,5 cm\n2.41,2.18\n2.73,2.44\n2.19,1.96\n2.58,\n")
    expect ran.stderr.starts_with("10 cm: 4 measurements") and ran.stderr.contains("(20.0%)")
  })
}

test "a mistake is explained, and nothing is drawn" with scenarios {
  with_tool(() => {
    expect run_command("x") == refusal(2, "\"x\": no such file or folder")
    expect run_command("", input: "A,B\n1,2s\n")
      == refusal(1, "line 2: \"2s\" isn't a plain number, such as 2.35")
    expect run_command("--paired", input: "A,B\n1,2\n3,\n")
      == refusal(1, "line 3: a pair needs a measurement in both columns")
    expect run_command("", input: "Long;Short\n2,41\n2,73;2,24\n2,58 s;2,25\n")
      == refusal(1, "line 4: \"2,58 s\" isn't a plain number, such as 2.35")
  })
}

// ## The summary

test "the summary gives the averages, the count and a verdict" with scenarios {
  with_tool(() => {
    expect run_command("in --unit s").stderr == """
      Long: 3 measurements, averaging 2.467 s.
      Short: 3 measurements, averaging 2.133 s.
      The real difference is +0.333 s.
      All 20 possible arrangements, once each.
      A shuffle counts if its difference is at least as big as the real one, either way. Ties count too.
      4 of 20 shuffles (20.0%) are at least as extreme. It could be luck.

      """
  })
}

test "the summary gives each real group its own size and average" with scenarios {
  with_tool(() => {
    summary = run_command("--seed {each(1, 2, 3)}", input: "A,B\n1,40\n2,20\n6,\n").stderr
    expect summary.lines()[..3] == [
      "A: 3 measurements, averaging 3.0.",
      "B: 2 measurements, averaging 30.0.",
      "The real difference is −27.0.",
    ]
  })
}

test "pairs that change little keep the decimals that show it" with scenarios {
  file = "Before,After\n152,151\n480,479\n311,311\n205,204\n398,398\n267,266\n176,176\n433,432\n"
    + "350,349\n289,289\n"
  with_tool(() => {
    ran = run_command("--paired --unit g", input: file)
    expect ran.exit_code == 0
      and ran.stderr.lines()[..3] == [
        "Before: 10 measurements, averaging 306.10 g.",
        "After: 10 measurements, averaging 305.50 g.",
        "The real difference is +0.60 g.",
      ]
    for label in ["real difference +0.60 g", "difference +0.20 g", "average 306.10 g"] {
      expect ran.stdout.contains(">{label}<")
    }
  })
}

test "fine medians are rounded, and a small real difference still shows" with scenarios {
  (options, rows, difference) = each(
    (
      "--compare medians --unit s",
      "2.333333,2.166667\n2.666667,1.833333\n2.466667,2.033333\n",
      "+0.4333 s",
    ),
    ("", "200,201\n400,399\n600,601\n800,799\n1000,999\n", "+0.2"),
  )
  with_tool(() => {
    ran = run_command("{options} -o out.svg", input: "Long,Short\n{rows}")
    expect ran.exit_code == 0 and ran.stdout == ""
    expect ran.stderr.lines()[2] == "The real difference is {difference}."
  })
}

test "a name or a unit can't send commands to the terminal" with scenarios {
  with_tool(() => {
    summary = run_command("--unit s\u{1b}[30m", input: "A,B\u{1b}[8m\n1,2\n").stderr
    expect summary.lines().size == 6 and not summary.contains("\u{1b}")
  })
}

// ## The shuffles

test "the options choose the shuffles, and which of them count" with scenarios {
  with_tool(() => {
    expect run_command("in --paired").stderr.contains("2 of 8 shuffles (25.0%)")
    expect run_command("in --paired --tail higher").stderr.contains("1 of 8 shuffles (12.5%) is")
    expect run_command("in --tail lower").stderr.contains("19 of 20 shuffles (95.0%)")
    expect run_command("in -n 19").stderr.contains("19 random shuffles, from 20 possible")
    expect run_command(each("in -n 0", "in --tail up")).exit_code == 2
  })
}

test "the seed decides the picture" with scenarios {
  with_tool(() => {
    expect run_command("in --seed 2").stdout == run_command("in --seed 2").stdout
    expect run_command("in --seed 2").stdout != run_command("in --seed 3").stdout
  })
}

test "the first shuffle of three against three moves something" with scenarios {
  with_tool(() => {
    first_shuffle = run_command("in").stdout.split_text("class='scene'").list()[2]
    expect first_shuffle.contains(" hop'")
  })
}

// ## The limit on shuffles

// These have 155,117,520 arrangements.
const fifteen_each = "Long,Short\n3.08,2.13\n2.60,2.34\n2.71,1.95\n2.40,2.11\n2.23,2.09\n"
  + "2.37,2.23\n2.27,2.41\n2.36,1.50\n2.80,2.20\n2.31,2.37\n"
  + "2.56,2.31\n2.29,2.35\n2.12,2.66\n2.18,2.25\n2.50,2.35\n"

const too_many = "a run makes at most 1,000,000 shuffles, and this study has more arrangements "
  + "than that, so ask for fewer --shuffles"

test "a run of over a million shuffles is refused" with scenarios {
  with_tool(() => {
    expect run_command("-n 1000001", input: fifteen_each) == refusal(2, too_many)
    expect run_command("-n 1000001 --compare medians", input: fifteen_each) == refusal(2, too_many)
  })
}

test "a run that's too large leaves no picture, and keeps an old one" with scenarios {
  // Twenty pairs have 1,048,576 arrangements, and forty a side have more than an Int holds.
  (options, rows) = each(("--paired", 20), ("", 12), ("", 40))
  (count, out) = (each(1_000_001, Int.max_value()), each("new.svg", "old.svg"))
  with_tool(() => {
    write_file("old.svg", "<svg/>")
    expect run_command("{options} -n {count} -o {out}", input: "A,B\n" + "1,2\n".repeat(rows))
      == refusal(2, too_many)
    expect read_file("new.svg") is none and read_file("old.svg") == "<svg/>"
  })
}

test "a small study may be asked for any number of shuffles" with scenarios {
  with_tool(() => {
    ran = run_command("-n 200000000", input: "Long,Short\n2.9,2.1\n2.8,2.2\n2.7,2.3\n")
    expect ran.exit_code == 0 and ran.stderr.contains("2 of 20 shuffles (10.0%)")
  })
}

test "a mistake in the measurements is reported before too many shuffles" with scenarios {
  with_tool(() => {
    expect run_command("-n 1000001", input: fifteen_each + "1,2s\n")
      == refusal(1, "line 17: \"2s\" isn't a plain number, such as 2.35")
  })
}

// ## Medians and far-out measurements

const bad_flight =
  "Long,Short\n2.70,2.21\n2.58,1.86\n2.64,2.12\n2.81,2.36\n2.49,5.90\n2.97,2.13\n,2.30\n"

test "averages are the default, and there's no third comparison" with scenarios {
  with_tool(() => {
    expect run_command("in --compare averages") == run_command("in")
    ran = run_command("--compare modes -o out.svg", input: "Long,Short\n2.4,2.1\n2.5,2.2\n")
    expect ran.exit_code == 2 and ran.stderr.contains("medians") and read_file("out.svg") is none
  })
}

test "medians go with tails, repeats and pairs, and keep their halves" with scenarios {
  (options, rows, expected) = each(
    ("--tail lower", "2.8,2.6\n2.0,2.2\n2.0,2.7\n1.7,2.9\n,2.8\n,2.5\n", "(6.2%)"),
    (
      "--paired --tail higher",
      "2.4,2.1\n2.9,2.6\n1.9,2.0\n2.6,2.2\n3.1,2.8\n2.2,2.2\n2.7,2.3\n2.0,1.8\n",
      "(12.5%)",
    ),
    ("", "410,120\n655,305\n702,388\n980,\n", "The real difference is +373.5."),
  )
  with_tool(() => {
    ran = run_command("--compare medians {options}", input: "Long,Short\n{rows}")
    expect ran.exit_code == 0 and ran.stderr.contains(expected)
    expect not ran.stderr.contains("Far out")
  })
}

test "one bad flight doesn't move the medians, however bad it is" with scenarios {
  (typed, written) = each(("5.90", "5.90"), ("590", "590.00"))
  study = bad_flight.replace("5.90", typed)
  with_tool(() => {
    ran = run_command("--compare medians --unit s", input: study)
    expect ran.exit_code == 0 and ran.stderr == """
      Long: 6 measurements, with a median of 2.67 s.
      Short: 7 measurements, with a median of 2.21 s.
      Far out in Short: {written} s. Check for a mistake.
      The real difference is +0.46 s.
      All 1,716 possible arrangements, once each.
      A shuffle counts if its difference is at least as big as the real one, either way. Ties count too.
      69 of 1,716 shuffles (4.0%) are at least as extreme. Luck alone seldom does this.

      """
  })
}

test "a bad flight is pointed out, and still ruins the averages" with scenarios {
  with_tool(() => {
    ran = run_command("--unit s", input: bad_flight)
    expect ran.exit_code == 0
      and ran.stderr.lines()[..4] == [
        "Long: 6 measurements, averaging 2.698 s.",
        "Short: 7 measurements, averaging 2.697 s.",
        "Far out in Short: 5.90 s. Check for a mistake.",
        "The real difference is +0.001 s.",
      ]
    expect ran.stderr.contains("1,716 of 1,716 shuffles (100%)")
  })
}

test "a group's far-out measurements come straight after it" with scenarios {
  rows = "10,25\n11,11\n12,12\n13,13\n14,1\n23,14\n,13\n,12\n"
  with_tool(() => {
    lines = run_command("", input: "Long,Short\n{rows}").stderr.lines().map(it => "{it}")
    expect lines.size == 7 and lines[2] == "Far out in Short: 1, 25. Check for a mistake."

    both = run_command("", input: "Long,Short\n{rows.replace("23", "24")}").stderr
    expect both.lines()[1] == "Far out in Long: 24. Check for a mistake."
    expect both.lines()[3] == lines[2]
  })
}

// ## Picking two columns

const long_and_short = "--first Long --second Short"

const class_sheet = "Student,Long,Short,Notes\nAnn,2.41,2.18,\nBo,2.73,2.44,windy\nCy,2.19,2.25,\n"
  + "Dee,,,absent\nEli,2.58,2.31,second try\nFay,2.66,2.29,\nGus,2.35,2.30,\nHal,2.80,2.52,\n"

test "two columns are picked from a class's sheet" with scenarios {
  (options, file, expected) = each(
    ("{long_and_short} --paired", class_sheet, "6 of 128 shuffles (4.7%)"),
    (
      "--first Short --second Long --compare medians --unit s",
      class_sheet,
      "The real difference is −0.28 s.",
    ),
    (
      "--first 'Long wings' --second 'Short wings' --tail higher",
      ",Short wings,Try,Medium wings,Try, Long  wings \n1,2.1,1,2.3,1,2.6\n2,2.4,2,n/a,1,2.5\n"
        + "3,1.9,1,2.2,2,2.9\n4,2.2,1,2.6,1,2.3\n5,2.5,1,,1,2.8\n6,2.0,1,2.4,,\n",
      "6 of 462 shuffles (1.3%)",
    ),
    (
      long_and_short,
      "Name;Date;Long;Short;Height\nAnn;8.1.2027;2,415;2,180;1.200\nBo;8.1.2027;2,730;2,445;950\n"
        + "Cy;9.1.2027;2,190;1,960;1.200\nDee;9.1.2027;2,585;;950\n",
      "7 of 35 shuffles (20.0%)",
    ),
  )
  with_tool(() => {
    write_file("in.csv", file)
    ran = run_command("in.csv {options} -o out.svg")
    expect ran.exit_code == 0 and ran.stdout == "" and ran.stderr.contains(expected)
  })
}

test "picking gives the summary and picture of a file with just those two columns" with scenarios {
  options = each("", "--paired --tail lower", "--compare medians -n 30")
  just_two = "Short,Long\n2.0,2.5\n2.3,2.7\n2.1,2.2\n1.9,2.4\n"
  wide = "Who,Long,Try,Short\nAnn,2.5,1.125,2.0\nBo,2.7,,2.3\nCy,,3,\nDee,2.2,x,2.1\n,2.4,1,1.9\n"
  with_tool(() => {
    ran = run_command("--first ' Short ' --second Long {options}", input: wide)
    expect ran.exit_code == 0 and ran == run_command(options, input: just_two)
  })
}

test "quoted notes, short rows and long blank ones are still read" with scenarios {
  file =
    "Student,Long,Short,Notes; weather\nAnn,2.41,2.18,\"windy, cold\nsecond try\"\nBo,2.73,2.24\n"
      + ",,,,,,\n\"Lee, Cy\",2.58,2.25,\"a 5\"\" clip\"\nDee,2.66,2.29,calm; dry\nEli,2.20,2.31,\"\"\n"
      + "Fay,2.52\n"
  with_tool(() => {
    ran = run_command("{long_and_short} -o out.svg", input: file)
    expect ran.exit_code == 0 and ran.stdout == ""
    expect ran.stderr.contains("10 of 462 shuffles (2.2%)")
  })
}

// ## Mistakes with picked columns

test "a wrong pick is reported before any mistake in the file" with scenarios {
  (options, message) = each(
    ("--first Long", "go together, so give both or neither"),
    ("--second Long", "go together, so give both or neither"),
    ("--first '' --second ''", "each need a column's name"),
    ("--first Long --second ' '", "each need a column's name"),
    ("--first '' --second Long", "each need a column's name"),
    ("--first 'A B' --second ' A  B'", "have to name different columns"),
  )
  with_tool(() => {
    expect run_command("{each("-", "missing")} {options}", input: each(class_sheet, "\""))
      == refusal(2, "--first and --second {message}")
  })
}

test "a mistake in a class's sheet is explained" with scenarios {
  (options, file, message) = each(
    (
      "{long_and_short} --paired",
      "Student,Long,Short\nAnn,2.41,2.18\nBo,,\nCy,2.19,\nDee,2.58,2.31\n",
      "line 4: a pair needs a measurement in both columns",
    ),
    (
      "--first Long --second short",
      class_sheet,
      `line 1: no column is named "short", and the first row has "Student", "Long", "Short", "Notes"`,
    ),
    (
      "--first Lo --second Sh",
      flights,
      `line 1: no column is named "Lo" or "Sh", and the first row has "Long", "Short"`,
    ),
    (
      long_and_short,
      class_sheet.replace("2.41", "2,41"),
      "line 2: there are more cells than in the first row, so give every column a heading, take out any stray separator, such as the comma in 2,41, and put quotes around text that has one",
    ),
    ("--first A --second B", "A,B,A\n1,2,3\n", `line 1: more than one column is named "A"`),
    (
      long_and_short,
      "\nStudent|Long|Short| Long \nAnn|2.41|2.18|2.50\n",
      `line 2: more than one column is named "Long"`,
    ),
    (
      long_and_short,
      "Student;Long;Short\nAnn;980;990\nBo;970;1.200\n",
      `line 3: "1.200" could have a thousands mark, so take the mark out if it is one, or else add a 0 at the end`,
    ),
    (
      "",
      class_sheet,
      "line 1: there are more than two columns, so pick two by name with --first and --second",
    ),
  )
  with_tool(() => {
    expect run_command("{options} -o out.svg", input: file) == refusal(1, message)
    expect read_file("out.svg") is none
  })
}

test "pieces of the names in a semicolon sheet aren't names" with scenarios {
  file = "Time, long;Time, short\n2,41;2,18\n2,73;2,24\n"
  message = `line 1: no column is named "Time" or "short", and the first row has "Time, long", "Time, short"`
  with_tool(() => {
    expect run_command("--first Time --second short -o out.svg", input: file) == refusal(1, message)
    expect read_file("out.svg") is none
  })
}

test "a row that's longer than the first row gives no answer" with scenarios {
  (file, line) = each(
    ("Long,Short\n1,2.41,2.18\n2,2.73,2.24\n3,2.58,2.25\n4,2.66,2.29\n", 2),
    ("Date,Long,Short\nJan 8, 2027,2.41,2.18\n", 2),
    ("Student;Long;Short\nAnn;2,41;2,18\nBo;;2,73;2,24\nCy;2,58;2,25\n", 3),
    ("Student,Long,Short\nAnn,2.41,2.18\nCy,2.58,2.25\nBo,2,73,\n", 4),
  )
  with_tool(() => {
    ran = run_command("{long_and_short} -o out.svg", input: file)
    expect ran.exit_code == 1 and ran.stdout == "" and read_file("out.svg") is none
    expect ran.stderr.starts_with("luck: line {line}: there are more cells than in the first row")
  })
}

test "ditto marks give no answer" with scenarios {
  (file, line) = each(
    (
      "Student,Long,Short,Notes\nAnn,2.41,2.18,windy\nBo,2.73,2.24,\"\nCy,2.58,2.25,\"\nDee,2.66,2.29,\n",
      3,
    ),
    (
      "Student,Day,Room,Long,Short\nAnn,Mon,gym,2.41,2.18\nCy,Tue,hall,2.58,2.25\nBo,\",\",2.73,2.24\n",
      4,
    ),
    ("Student\tLong\tShort\nAnn\t2.41\t2.18\nBo\t\"\t\"\n", 3),
    ("Student\tLong\tShort\nAnn\t2.41\t2.18\nCy\t2.58\t2.25\nBo\t\"\t\"\n", 4),
    // A note only has to begin with the separator.
    ("Student,Long,Short,Notes\nAnn,2.41,2.18,\nBo,2.73,2.24,\", or so\"\nCy,2.58,2.25,\n", 3),
  )
  with_tool(() => {
    ran = run_command("{long_and_short} {each("--paired", "")} -o out.svg", input: file)
    expect ran.exit_code == 1 and ran.stdout == "" and read_file("out.svg") is none
    expect ran.stderr.starts_with("luck: line {line}: ditto marks (\") have to be written out")
  })
}

// ## Saving the picture

test "the picture is printed or saved, but never over the measurements" with scenarios {
  with_tool(() => {
    printed = run_command("in --title Wings").stdout
    expect printed.starts_with("<svg ") and printed.contains("<title>Wings</title>")
    expect run_command("in --title Wings -o out.svg").stdout == ""
    expect read_file("out.svg") == printed

    expect run_command("in -o ./in") == refusal(2, "--out would overwrite the measurements")
    expect read_file("in") == flights
    expect run_command("in -o nowhere/out.svg").exit_code == 3
  })
}

test "however the measurements arrive, --out replaces any file but theirs" with scenarios {
  (source, options) = (each("in", "./in", "-", ""), each("", "--paired"))
  (out, is_spared) = each(("in", true), ("./in", true), ("old.svg", false), ("as-long", false))
  with_tool(() => {
    write_file("old.svg", "<svg/>")
    write_file("as-long", flights.replace("2.1", "2.4"))
    ran = run_command("{source} {options} -o {out}", input: flights)
    expect read_file("in") == flights
    if is_spared {
      expect ran == refusal(2, "--out would overwrite the measurements")
    } else {
      expect ran.exit_code == 0 and read_file(out) == run_command("in {options}").stdout
    }
  })
}
