// Reads a study from a spreadsheet's export: two columns, with a group's name at the top of each.
// They're the file's only columns, or else are picked by those names.
part sheet_numerals, sheet_picks, sheet_rows, sheet_spec, sheet_study

import big { Integer }
import csv
import system
import unicode
import ./fraction { power_of_ten }
import ./study { Design, GroupSize, Study }

pub type Problem =
  | not_text
  | empty
  | bad_csv(csv.ParseError)
  | no_names(line: Size)
  | extra_column(line: Size)
  | no_column(line: Size, missing: List<Text>, names: List<Text>)
  | repeated_name(line: Size, name: Text)
  | long_row(line: Size)
  | ditto(line: Size)
  | not_a_number(line: Size, cell: Text)
  | unclear_mark(line: Size, cell: Text)
  | no_partner(line: Size)
  | empty_group(name: Text)

fn quoted(names: [Text], between: Str) -> Text { names.map(name => "\"{name}\"").join(between) }

pub fn Problem.message(self) -> Text {
  match self {
    :not_text => "the file isn't UTF-8 text, so save it as \"CSV UTF-8\""
    :empty => "the file is empty"
    :bad_csv(error) => "{error}"
    :no_names(line) => "line {line}: the first row has to name both groups in words, as in \"Long wings,Short wings\""
    :extra_column(line) =>
      "line {line}: there are more than two columns, so pick two by name with --first and --second"
    :no_column(line, missing, names) => "line {line}: no column is named {quoted(missing, " or ")}, and the first row has {quoted(names, ", ")}"
    :repeated_name(line, name) => "line {line}: more than one column is named \"{name}\""
    :long_row(line) => "line {line}: there are more cells than in the first row, so give every column a heading, take out any stray separator, such as the comma in 2,41, and put quotes around text that has one"
    :ditto(line) =>
      "line {line}: ditto marks (\") have to be written out, so put in what each stands for"
    :not_a_number(line, cell) => "line {line}: \"{cell}\" isn't a plain number, such as 2.35"
    :unclear_mark(line, cell) => "line {line}: \"{cell}\" could have a thousands mark, so take the mark out if it is one, or else add a 0 at the end"
    :no_partner(line) => "line {line}: a pair needs a measurement in both columns"
    :empty_group(name) => "\"{name}\" has no measurements"
  }
}

fn read_separated(text: Str, separator: csv.Separator, is_paired: Bool, picks: Picks?) -> Study {
  claim succeeds == is_clear(text, separator, is_paired, picks)
  claim if succeeds { is_reading(result, text, separator, is_paired, picks) }
  claim if succeeds { is_named_by(result, picks) }

  allows_comma = separator == ';'  // Elsewhere, 1,500 could be fifteen hundred.
  proof if picks is some(names) { names_come_first(records_of(text, separator), names) }
  columns = picks.map(names => read_header(text, separator).find(names))
  study_of(read_rows(text, separator, columns), allows_comma, is_paired)
}

// The comma is last, since it may also be part of a name or a number.
const separators: List<csv.Separator> = [';', '\t', '|', ',']

fn is_blank_row(row: Str) -> Bool {
  _ = read_header(row, ',') catch problem { return problem is :empty }
  false
}

// Whether there are rows that aren't blank, and each has a semicolon outside quotes. A CSV reader
// can't tell, since it needs the separator and drops the quotes.
fn is_semicolon_sheet(file: [u8]) -> Bool {
  text = file.utf8() else return false
  var row_start = 0, is_quoted = false, has_semicolon = false
  for at, byte in file {
    if byte == '"' { is_quoted = not is_quoted }
    if is_quoted { continue }
    if byte == ';' { has_semicolon = true }
    if byte == '\n' {
      if not has_semicolon and not is_blank_row(text[row_start..=at]) { return false }
      (row_start, has_semicolon) = (at + 1, false)
    }
  }

  text.has(';') and (has_semicolon or is_blank_row(text[row_start..]))
}

fn starts_with_names(text: Str, separator: csv.Separator) -> Bool {
  header = read_header(text, separator) catch _ { return false }
  cells = header.names.filter(cell => not cell.is_empty())
  cells.size == 2 and cells.all(cell => is_name(cell))
}

// Returns the separator that was probably meant, so that a mistake is reported on the right line.
fn likeliest_separator(text: Str) -> csv.Separator {
  separators.first_where(separator => {
    text.bytes.count(byte => byte == separator) > 1 and starts_with_names(text, separator)
  }) else csv.guess_separator(text)
}

// The same for a sheet of any width. It's the one that finds both names, or else splits the first
// row and is on the most lines. The library's guess would take "Long, s;Short, s" for three names.
fn likeliest_separator_for(text: Str, picks: Picks, candidates: [csv.Separator]) -> csv.Separator {
  lines = text.lines()
  candidates.max_by(separator => {
    names = read_header(text, separator).names catch _ { List<Text>() }
    has_both = names.has(picks.first) and names.has(picks.second)
    (has_both, names.size > 1, lines.count(line => line.has(separator)))
  }) else panic("there are separators")
}

pub fn read(file: [u8], is_paired: Bool, picks: Picks? = none) -> Study {
  spec allowed = if picks is not none and is_semicolon_sheet(file) {
    ";\t|".bytes
  } else {
    ",;\t|".bytes
  }

  claim succeeds
    == (is_utf8(file) and any separator in allowed { is_clear(file, separator, is_paired, picks) })
  claim if succeeds {
    any separator in allowed { is_reading(result, file, separator, is_paired, picks) }
  }

  // The groups never change places, wherever their columns stand.
  claim if succeeds { is_named_by(result, picks) }

  text = file.utf8() else fail Problem.not_text

  // Cut at its commas, `Time, long;Time, short` over `2,41;2,18` would seem to have good columns.
  rules_out_commas = picks is not none and is_semicolon_sheet(file)
  candidates = separators.filter(separator => separator != ',' or not rules_out_commas)

  // Any other wrong separator leaves the right one inside some cell, which then isn't a number, or
  // isn't the name that was picked.
  for separator in candidates {
    return read_separated(text, separator, is_paired, picks) catch _ { continue }
  }

  likeliest = match picks {
    some(names) => likeliest_separator_for(text, names, candidates)
    none => likeliest_separator(text)
  }

  read_separated(text, likeliest, is_paired, picks)
}
