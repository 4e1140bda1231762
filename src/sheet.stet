// Reads a study from a spreadsheet's export: two columns, with a group's name at the top of each.
// They're the file's only columns, or else are picked by those names.
//
// `read` tries each separator that sheet_separator allows. With it, sheet_picks finds any picked
// columns, sheet_rows takes the groups' cells, and sheet_study makes a study of them, with
// sheet_numerals for the numbers. sheet_spec says what all that has to come to.
part sheet_numerals, sheet_picks, sheet_rows, sheet_separator, sheet_spec, sheet_study

import big { Integer }
import csv
import system
import unicode
import ./fraction { power_of_ten }
import ./study { Design, GroupSize, Study }

pub type Problem =
  | not_text
  | empty
  | bad_csv(csv.ParseError)
  | no_names(line: Size)
  | extra_column(line: Size)
  | no_column(line: Size, missing: List<Text>, names: List<Text>)
  | repeated_name(line: Size, name: Text)
  | long_row(line: Size)
  | ditto(line: Size)
  | not_a_number(line: Size, cell: Text)
  | unclear_mark(line: Size, cell: Text)
  | no_partner(line: Size)
  | empty_group(name: Text)

fn quoted(names: [Text], between: Str) -> Text { names.map(name => "\"{name}\"").join(between) }

pub fn Problem.message(self) -> Text {
  match self {
    :not_text => "the file isn't UTF-8 text, so save it as \"CSV UTF-8\""
    :empty => "the file is empty"
    :bad_csv(error) => "{error}"
    :no_names(line) => "line {line}: the first row has to name both groups in words, as in \"Long wings,Short wings\""
    :extra_column(line) =>
      "line {line}: there are more than two columns, so pick two by name with --first and --second"
    :no_column(line, missing, names) => "line {line}: no column is named {quoted(missing, " or ")}, and the first row has {quoted(names, ", ")}"
    :repeated_name(line, name) => "line {line}: more than one column is named \"{name}\""
    :long_row(line) => "line {line}: there are more cells than in the first row, so give every column a heading, take out any stray separator, such as the comma in 2,41, and put quotes around text that has one"
    :ditto(line) =>
      "line {line}: ditto marks (\") have to be written out, so put in what each stands for"
    :not_a_number(line, cell) => "line {line}: \"{cell}\" isn't a plain number, such as 2.35"
    :unclear_mark(line, cell) => "line {line}: \"{cell}\" could have a thousands mark, so take the mark out if it is one, or else add a 0 at the end"
    :no_partner(line) => "line {line}: a pair needs a measurement in both columns"
    :empty_group(name) => "\"{name}\" has no measurements"
  }
}

fn read_separated(text: Str, separator: csv.Separator, is_paired: Bool, picks: Picks?) -> Study {
  claim succeeds == follows_the_rules(text, separator, is_paired, picks)
  claim if succeeds { is_study_in_file(result, text, separator, is_paired, picks) }
  claim if succeeds { is_named_by(result, picks) }

  allows_comma = separator == ';'  // Elsewhere, 1,500 could be fifteen hundred.
  proof if picks is some(names) { names_come_first(records_of(text, separator), names) }
  columns = picks.map(names => {
    header = first_filled_row(text, separator) else fail Problem.empty
    header.find(names)
  })

  study_of(read_rows(text, separator, columns), allows_comma, is_paired)
}

pub fn read(file: [u8], is_paired: Bool, picks: Picks? = none) -> Study {
  spec allowed = if picks is not none and is_semicolon_sheet(file) {
    ";\t|".bytes
  } else {
    ",;\t|".bytes
  }

  claim succeeds
    == (is_utf8(file)
      and any separator in allowed { follows_the_rules(file, separator, is_paired, picks) })
  claim if succeeds {
    any separator in allowed { is_study_in_file(result, file, separator, is_paired, picks) }
  }

  // The groups never change places, wherever their columns stand.
  claim if succeeds { is_named_by(result, picks) }

  text = file.utf8() else fail Problem.not_text
  possible = possible_separators(file, picks)
  for separator in possible {
    return read_separated(text, separator, is_paired, picks) catch _ { continue }
  }

  // Every separator was refused, so this fails too, with the likeliest one's problem.
  read_separated(text, likeliest_separator(text, picks, possible), is_paired, picks)
}
