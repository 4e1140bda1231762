import random
import ./layouts { Layout, Written, clutter, last_row }

fn values_of(text: Str) -> Text {
  found = read(text, false)
  found.measurements().map(value => value.to_fixed(found.places)).join(" ")
}

fn pick(file: Str, first: Str = "A", second: Str = "B", is_paired: Bool = false) -> Study {
  read(file, is_paired, Picks { first, second })
}

fn problem_in(file: Str, is_paired: Bool, picks: Picks? = none) -> Problem? {
  _ = read(file, is_paired, picks) catch problem { return problem }
  none
}

fn Layout.picks(self) -> Picks { Picks { first: @names().0, second: @names().1 } }

// Whether the clutter has put a bare semicolon in every row of a comma sheet, which rules it out.
fn Layout.is_ruled_out(self, rows: [List<Text>]) -> Bool {
  @separator == :comma and rows.all(row => {
    row.any(cell => tidy(cell) == "a;b") or row.all(cell => cell == @cell(""))
  })
}

// ## Reading two columns

expect values_of("A,B\n1.5,2\n-.25,+3.\n") == "1.50 -0.25 2.00 3.00"
expect values_of("\u{feff}A,B,\r\n 1 ,2,\r\n,,\r\n\r\n,3\r\n4\r\n") == "1 4 2 3"
expect values_of("A;B\n1,5;2,25\n3;4.5\n") == "1.50 3.00 2.25 4.50"
expect values_of("A\tB\n1.5\t2\n\t3\n") == "1.5 2.0 3.0"
expect values_of("A,B\n12345.5,2.3333333333333335\n") == "12345.5000000000000000 2.3333333333333335"

expect read("\"Long,\n wings\",10 cm\n1,2\n", false).first_name == "Long, wings"

test "every layout is read exactly, in pairs or separate groups" (
  some_rows: List<(Written?, Written?)>,
  layout: Layout,
  is_paired: Bool,
) {
  rows = some_rows + [last_row]
  is_half = rows.map(row => (row.0 is none) != (row.1 is none))
  if is_paired and is_half.find(true) is some(at) {
    expect problem_in(layout.narrow_file(layout.cells(rows)), true)
      == :no_partner(layout.line_of(at))
  }

  kept = rows.filter(row => not is_paired or (row.0 is none) == (row.1 is none))
  (firsts, seconds) = (kept.filter_map(row => row.0), kept.filter_map(row => row.1))
  expect read(layout.narrow_file(layout.cells(kept)), is_paired) == Study {
    first_name: layout.names().0,
    second_name: layout.names().1,
    design: Design { first_size: firsts.size, second_size: seconds.size, is_paired },
    values: (firsts + seconds).map(it => Integer.from_int(Int(it.digits) * 10.pow(5 - it.places))),
    places: 5,
  }
}

// ## Mistakes in two columns

expect read([0xff], false) fails :not_text
expect read(" \n,\n", false) fails :empty
expect read("A,B\n\"1,2\n", false) fails :bad_csv(_)
expect read("1.5,2\n3,4\n", false) fails :no_names(1)
expect read("\nA\n3\n", false) fails :no_names(2)
expect read("A,B,C\n1,2,3\n", false) fails :extra_column(1)
expect read("A,B\n1,5,2,5\n", false) fails :extra_column(2)
expect read("A\tB\n1,500\t2\n", false) fails :not_a_number(2, "1,500")
expect read("\"Long\nwings\",B\n\n1,x\n", false) fails :not_a_number(4, "x")
expect read("A,B\n1,\n", false) fails :empty_group("B")
expect read("A,B\n", true) fails :empty_group("A")

test "what isn't a plain number is refused" {
  cell = each("2.3s", "1e3", "NaN", ".", "-", ".-5", "1.2.3", "1 000", "--1", "1_0", "0x10")
  expect read("A,B\n1,2\n3,{cell}\n", false) fails :not_a_number(3, _)
}

test "gaps in different rows can't pair up the wrong measurements" {
  expect read("A,B\n1,2\n3,\n,4\n", true) fails :no_partner(3)
}

test "a mistake is reported on its own line, in every layout" (
  rows: List<(Written?, Written?)>,
  layout: Layout,
  position: u8,
  is_first: Bool,
) {
  var cells = layout.cells(rows + [last_row])
  at = Int(position) % cells.size
  if is_first { cells[at].0 = "2s" } else { cells[at].1 = "2s" }
  expect problem_in(layout.narrow_file(cells), false) == :not_a_number(layout.line_of(at), "2s")
}

test "a damaged file is read or refused" (position: u8, new_byte: u8?, is_paired: Bool) {
  var file = copy "\"A\",B\r\n1.5,-2\n3,4.25\n".bytes
  at = Int(position) % file.size
  if new_byte is some(byte) { file[at] = byte } else { file.truncate(at) }
  _ = read(file, is_paired) catch problem { expect not problem.message().is_empty() }
}

// ## Thousands marks

test "a thousands mark isn't taken for a decimal mark, in a file that has both" {
  expect read("A;B\n950,5;980\n990;1.200\n", false) fails :unclear_mark(3, "1.200")
  expect read("A;B\n1,200;950.5\n", false) fails :unclear_mark(2, "1,200")
  expect values_of("A, s;B.\n{each("1.200;2.5", "1,200;2,5")}\n") == "1.200 2.500"
}

test "a thousands mark isn't taken for a decimal mark, in a file of whole numbers" {
  expect read("A;B\n980;990\n970;1.200\n", false) fails :unclear_mark(3, "1.200")
}

test "three decimals are read where the rest of the file doesn't suggest thousands" {
  expect values_of("A;B\n0.125;2\n") == "0.125 2.000"
  expect values_of("A;B\n1000,125;2\n") == "1000.125 2.000"
  expect values_of("A;B\n1,125;2\n1,5\n") == "1.125 1.500 2.000"
  expect values_of("A;B\n1,125;2,000\n1,375\n") == "1.125 1.375 2.000"
  expect values_of("A,B\n1.125,2\n") == "1.125 2.000"
}

// Only the picked columns can suggest thousands.
expect pick("A;B;C\n2,415;2,180;1.200\n2,730;;950\n").places == 3
expect pick("A;B;C\n980;1.200;0,5\n") fails :unclear_mark(2, "1.200")

// Shrinking each by its own power of ten gives numbers of every length.
type Amount { digits: i32, dropped: Dropped }
type Dropped = Size where 3 <= it <= 9

test "whole numbers between semicolons are refused, or keep their proportions" (
  some_amounts: List<Amount>,
  last_amount: Amount,
  has_commas: Bool,
) {
  wholes = (some_amounts + [last_amount]).map(it => Int(it.digits) / 10.pow(it.dropped))
  cells = wholes.map(whole => whole.with_commas().replace(",", if has_commas { "," } else { "." }))
  found = read("A;B\n;{cells[0]}\n{cells.join(";\n")}\n", false) catch _ {
    expect wholes.any(whole => whole.abs() >= 1000)
    return
  }

  // If every number has a mark, they're all read in thousands, which changes no shuffle's rank.
  expect found.values == (wholes + [wholes[0]]).map(whole => Integer.from_int(whole))
}

// ## Picking two columns

expect pick("Who,B,,Who, A \nAnn,1,x,,2\nBo,3\n") == read("A,B\n2,1\n,3\n", false)
expect pick(" \n,,\nWho,A,B\nAnn,1,2\nBo,,\nCy\n", is_paired: true) == read("A,B\n1,2\n", true)

expect pick(" \n,\n") fails :empty
expect pick("A,B,C\n1,2,\"x\n") fails :bad_csv(_)
expect pick("Who,10,B\nAnn,1,2\n", "10") fails :no_names(1)
expect pick("Who,A,B\nAnn,1,\n") fails :empty_group("B")

expect pick("Who,A,B\n\"Ann\nLee\",1,2\nBo,,\nCy,3,\nDee,,4\n", is_paired: true) fails :no_partner(
  5
)

expect pick("\nA,B, B\n1,2,3\n") fails :repeated_name(2, "B")
expect pick("A,,b,B 2\n1,2,3,4\n") fails :no_column(1, ["B"], ["A", "b", "B 2"])
expect pick("Period 3,,\nWho,A,B\nAnn,1,2\n") fails :no_column(1, ["A", "B"], ["Period 3"])

test "picked columns are read or refused just as a file of those two is" (
  rows: List<(Written?, Written?)>,
  layout: Layout,
  is_paired: Bool,
  typo_at: u8?,
  seed: Int,
) {
  var cells = layout.cells(rows + [last_row])
  if typo_at is some(at) { cells[Int(at) % cells.size].1 = "2s" }
  (sheet, picks) = (layout.wide_rows(cells, seed), layout.picks())
  (wide, narrow) = (layout.file(sheet), layout.narrow_file(cells))
  if layout.is_ruled_out(sheet) {
    expect problem_in(wide, is_paired, picks) is some(:no_column(_, _, _) | :bad_csv(_))
    return
  }

  problem = problem_in(narrow, is_paired)
  expect problem_in(wide, is_paired, picks) == problem
  if problem is none {
    expect read(wide, is_paired, picks) == read(narrow, is_paired)
  }
}

// ## Choosing the separator

// Guessing the separator once had each of these refused, or blamed on the wrong line.
expect values_of("A;B\n1,5\n2,5;3\n") == "1.5 2.5 3.0"
expect values_of("Time, long;Time, short\n1,5;2,5\n") == "1.5 2.5"
expect values_of(" \nA|B\n2|3\n") == "2 3"
expect read("A;B\n1,5\n2s;3\n", false) fails :not_a_number(3, "2s")
expect read("Long|wide,B\n1,2\n2s,3\n", false) fails :not_a_number(3, "2s")

test "a missing name is reported with the names that were meant, whatever the separator" {
  (file, names) = each(
    ("Who;Long;Short\nAnn;1,5;2,5\n", "Who/Long/Short"),
    ("Who\tLong\tShort\n", "Who/Long/Short"),
    ("Long;Short\n1,5\n2,5;3\n", "Long/Short"),
    ("A, s;B, s\n1,5;2,5\n", "A, s/B, s"),
    ("Who;Time, s;Height\nAnn;1.5;2\n", "Who/Time, s/Height"),
    ("Who,Long,Notes; more\nAnn,1,a\n", "Who/Long/Notes; more"),
    ("\"Who\",\"Long\"\n\"Ann\",\"1\"\n", "Who/Long"),
  )
  expect problem_in(file, false, Picks { first: "A", second: "B" }) is some(:no_column(1, _, found))
    and found.join("/") == names
}

test "commas separate the cells unless every row has a semicolon outside quotes" {
  (start, end) = (each("", "\u{feff},\n"), each("", "\n", "\r\n,\"\", \r\n"))
  sheet = "{start}A,B,Notes; more|less\n1,2,a;3|4\n5,6,_{end}"
  expect pick(sheet.replace("_", each("|", "\"b;c\"", "\"\"\";\n;\"")))
    == read("A,B\n1,2\n5,6\n", false)
  expect pick(sheet.replace("_", "b;c")) fails _
}

expect pick("A,B,Notes; more|less\n1,2,a;3|4\n") fails :no_column(1, ["A", "B"], _)
expect pick("A,B,Notes\n1,2,a;b\n") == read("A,B\n1,2\n", false)
expect pick("A,x;Who;y,B\n1,5;\"Ann\nLee\";2,5\n") fails :no_column(1, _, ["A,x", "Who", "y,B"])

test "a semicolon sheet's only names are its own, whatever commas it has" (
  rows: List<(Written, Written?)>,
  some_layout: Layout,
  seed: Int,
) {
  layout = Layout { ..some_layout, separator: :semicolon, has_short_rows: false }
  var rng = random.new(seed)
  names = List.filled_by(2 + rng.below(3), at => {
    ["Time {at}, long", "Try {at}, s, dry", "Who {at}"][rng.below(3)]
  })

  var sheet = [names] + List<List<Text>>()
  for (first, second) in layout.cells(rows.map(row => (some(row.0), row.1)) + [last_row]) {
    sheet.push(List.filled_by(names.size, at => layout.cell([first, second][at % 2])))
    if rng.below(3) == 0 { sheet.push([["", " ", ";", "\"\""][rng.below(4)]]) }
  }

  pieces = names.join(";").split(',').map(piece => tidy(piece))
  for first in pieces {
    for second in pieces.filter(piece => piece != first) {
      expect problem_in(layout.file(sheet), false, Picks { first, second })
        == :no_column(layout.line_of(-1), [first, second], names)
    }
  }
}

// ## Rows that are too long

expect pick("A,B\n1.5,2.5,7\n1,2,windy\n") fails :long_row(2)

test "a row that a comma in a number or a name makes too long is refused" {
  row = each("Bo,1,2,41,2,18,", "Bo,1,2,41,2.18,", "Bo,1,2.41,2,18,windy", "Lee, Bo,1,2.41,2.18,")
  (first, second) = each(("A", "B"), ("B", "A"))
  expect pick("Who,Try,A,B,Notes\nAnn,1,2.5,2.1,\n{row}\n", first, second) fails :long_row(3)
}

test "cells past the end of the first row are refused, even if they're empty or a note's" {
  expect pick("Who,Team,A,B,Notes\nAnn,Red,24,21,windy, again\n") fails :long_row(2)
  expect pick("Who,A,B,C,Notes\nAnn,2.4,2.1,3,windy, again\n") fails :long_row(2)
  expect pick(each("A,B\n1,2,,\n", "A,B,\n1,2,3,\n", "A;B\n1;2;3\n")) fails :long_row(2)
  expect pick("Who,A,B\nAnn,1,2\nBo,,,3\n") fails :long_row(3)
}

test "a blank heading makes a column, and a wholly blank row may have any length" {
  file = each("A,B,\n1,2,3\n", ",,,\nA,B\n1,2\n", "A;B\n; ;\"\";\u{a0}\n1;2\n")
  expect pick(file) == read("A,B\n1,2\n", false)
}

test "a cell too many is refused on its own line, whatever it holds and wherever it stands" (
  rows: List<(Written, Written?)>,
  layout: Layout,
  seed: Int,
) {
  measured = layout.cells(rows.map(row => (some(row.0), row.1)) + [last_row])
  var sheet = layout.wide_rows(measured, seed), rng = random.new(seed)
  (at, width) = (rng.below(measured.size), sheet[0].size)
  edit row = sheet[at + 1]
  while row.size <= width {
    row.insert(rng.below(row.size + 1), layout.cell(clutter[rng.below(clutter.size)]))
  }

  problem = problem_in(layout.file(sheet), false, layout.picks())
  if layout.is_ruled_out(sheet) {
    expect problem is some(:no_column(_, _, _) | :bad_csv(_))
  } else {
    expect problem == :long_row(layout.line_of(at))
  }
}

// ## Ditto marks

test "ditto marks are reported where their row starts, in any row and with any spaces" {
  (separator, space) = (each(",", ";", "\t", "|"), each("", "  ", "\u{a0}"))
  (rows, line) = each(
    ("Who,A,B,\"_\nAnn,1,2,\"\nBo,3,4\n", 1),
    ("Who,A,B,Notes\n\"Ann\nLee\",1,2\nBo,,,\"_\r\nCy,3,4,\"\r\n", 4),
    ("Who,Day,A,B\nAnn,Mon,1,2\n\"_,\",3,4\n", 3),
    ("Who,A,B\nAnn,1,2\nBo,3,\"_\n\",5,6\n", 3),
    ("A,B,C,D\n1,2\n,,\"_,\"\n", 3),
  )
  file = rows.replace(",", separator).replace("_", space)
  expect problem_in(file, false, Picks { first: "A", second: "B" }) == :ditto(line)
}

test "other quoted cells aren't taken for ditto marks" {
  note = each("", " ", "\"\"", "; dry", "windy,", "windy\n", "a\n,b")
  expect pick("A,B,Notes\n1,2,\"{note}\"\n") == read("A,B\n1,2\n", false)
  expect pick("\"\nA\",B\n\"\n1\",\"2\n\"\n") == read("A,B\n1,2\n", false)
  expect values_of("A\tB\n1\t2\n\"\t\"\n") == "1 2"  // Nothing is picked.
}

test "ditto marks are never read, in any cells of a sheet that's typed by hand" (
  rows: List<(Written?, Written?)>,
  some_layout: Layout,
  seed: Int,
) {
  layout = Layout { ..some_layout, dress: :bare }
  var sheet = layout.wide_rows(layout.cells(rows + [last_row]), seed), rng = random.new(seed)
  for _ in 0..1 + rng.below(4) {
    edit row = sheet[rng.below(sheet.size)]
    if row.size == 0 { row.push("") }

    // They often come side by side.
    from = rng.below(row.size)
    for edit cell in row[from..min(from + 1 + rng.below(2), row.size)] { cell = "\"" }
  }

  expect problem_in(layout.file(sheet), false, layout.picks()) is not none
}
