// Reads a study from a spreadsheet's export: two columns, with a group's name at the top of each.
// They're the file's only columns, or else are picked by those names.
part sheet_numerals, sheet_spec, sheet_study

import big { Integer }
import csv
import system
import unicode
import ./fraction { power_of_ten }
import ./study { Design, GroupSize, Study }

pub type Problem =
  | not_text
  | empty
  | bad_csv(csv.ParseError)
  | no_names(line: Size)
  | extra_column(line: Size)
  | no_column(line: Size, missing: List<Text>, names: List<Text>)
  | repeated_name(line: Size, name: Text)
  | long_row(line: Size)
  | ditto(line: Size)
  | not_a_number(line: Size, cell: Text)
  | unclear_mark(line: Size, cell: Text)
  | no_partner(line: Size)
  | empty_group(name: Text)

fn quoted(names: [Text], between: Str) -> Text { names.map(name => "\"{name}\"").join(between) }

pub fn Problem.message(self) -> Text {
  match self {
    :not_text => "the file isn't UTF-8 text, so save it as \"CSV UTF-8\""
    :empty => "the file is empty"
    :bad_csv(error) => "{error}"
    :no_names(line) => "line {line}: the first row has to name both groups in words, as in \"Long wings,Short wings\""
    :extra_column(line) =>
      "line {line}: there are more than two columns, so pick two by name with --first and --second"
    :no_column(line, missing, names) => "line {line}: no column is named {quoted(missing, " or ")}, and the first row has {quoted(names, ", ")}"
    :repeated_name(line, name) => "line {line}: more than one column is named \"{name}\""
    :long_row(line) => "line {line}: there are more cells than in the first row, so give every column a heading, take out any stray separator, such as the comma in 2,41, and put quotes around text that has one"
    :ditto(line) =>
      "line {line}: ditto marks (\") have to be written out, so put in what each stands for"
    :not_a_number(line, cell) => "line {line}: \"{cell}\" isn't a plain number, such as 2.35"
    :unclear_mark(line, cell) => "line {line}: \"{cell}\" could have a thousands mark, so take the mark out if it is one, or else add a 0 at the end"
    :no_partner(line) => "line {line}: a pair needs a measurement in both columns"
    :empty_group(name) => "\"{name}\" has no measurements"
  }
}

// A row that isn't blank. Either of its cells may be empty.
type Row { line: Size, first: Text, second: Text }

// The names of the two groups' columns.
pub type Picks { first: Text, second: Text } where first != "" and second != "" and first != second

pub table BadPicks | message: Str {
  just_one         | "--first and --second go together, so give both or neither"
  empty_name       | "--first and --second each need a column's name"
  same_name        | "--first and --second have to name different columns"
}

// Returns none if neither name is given.
pub fn Picks.of(first: Text?, second: Text?) -> Picks? {
  claim succeeds == match (first, second) {
    (some(one), some(other)) =>
      tidied(one) != "" and tidied(other) != "" and tidied(one) != tidied(other)
    else => first is none and second is none
  }

  claim if succeeds and first is some(one) and second is some(other) {
    result is some(picks) and picks.first == tidied(one) and picks.second == tidied(other)
  }

  if first is none and second is none { return none }
  (some(first_given), some(second_given)) = (first, second) else fail BadPicks.just_one
  (first_name, second_name) = (tidy(first_given), tidy(second_given))
  if first_name.is_empty() or second_name.is_empty() { fail BadPicks.empty_name }
  if first_name == second_name { fail BadPicks.same_name }
  Picks { first: first_name, second: second_name }
}

// The first row that isn't blank, with its cells tidied.
type Header { line: Size, names: List<Text> }

// Where the picked columns stand, counting from 0, and how many the first row has.
type Columns { first: Size, second: Size, count: Size } where first < count and second < count

// Drops the space around a cell, and puts it on one line.
fn tidy(cell: Str) -> Text {
  claim result == tidied(cell)

  // What has no space in it, as a number doesn't, is left exactly as it was.
  claim if every byte in cell.bytes { '!' <= byte <= '~' } { result == cell }

  unicode.trim(cell).words().list().join(" ")
}

fn read_header(text: Str, separator: csv.Separator) -> Header {
  spec records = records_of(text, separator)
  claim if succeeds { result.names.map(name => name.bytes) == names_in(records) }
  claim if fails and is_csv(text, separator) { names_in(records).size == 0 }

  var reader = csv.reader(text, separator)
  while reader.next() catch error { fail Problem.bad_csv(error) } {
    invariant reader.separator_byte() == separator
      and not reader.is_exact()
      and not reader.has_failed()
    invariant reader.names.size == 0 and reader.max_cells == system.no_limit
    invariant is_csv(text, separator)
      == csv.is_table(reader.remaining(), separator, system.no_limit)
    invariant names_in(records) == names_in(csv.table_of(reader.remaining(), separator))

    names = reader.row.map(cell => tidy(cell))
    if names.any(name => not name.is_empty()) { return Header { line: reader.line, names } }
  }

  fail Problem.empty
}

fn Header.find(self, picks: Picks) -> Columns {
  spec names = @names.map(name => name.bytes)
  claim succeeds == (has_once(names, picks.first) and has_once(names, picks.second))
  claim if succeeds {
    result.first == position_of(names, picks.first)
      and result.second == position_of(names, picks.second)
      and result.count == names.size
  }

  wanted: List<Text> = [picks.first, picks.second]
  (some(first), some(second)) = (@names.find(picks.first), @names.find(picks.second)) else {
    missing = wanted.filter(name => not @names.has(name))
    fail Problem.no_column(@line, missing, @names.filter(name => not name.is_empty()))
  }

  for name in wanted {
    if @names.count(other => other == name) > 1 { fail Problem.repeated_name(@line, name) }
  }

  Columns { first, second, count: @names.size }
}

// Returns the record as it would be in a file with just these two columns.
fn Columns.cut(self, record: [Text]) -> List<Text> {
  [record.get(@first) else "", record.get(@second) else ""]
}

// A cell too many may have moved the measurements, even if the last cell is empty.
fn Columns.is_too_long(self, record: [Text]) -> Bool {
  record.size > @count and record.any(cell => not tidy(cell).is_empty())
}

// Two ditto marks (") are read as the quotes around one cell, which swallows all that's between
// them. A picked cell has to look like that at both ends, since its name or number is checked
// anyway.
fn is_ditto(cell: Str, separator: csv.Separator, is_picked: Bool) -> Bool {
  claim result
    == (opens_with_break(cell, separator) and (not is_picked or closes_with_break(cell, separator)))

  first = cell.bytes.find_where(byte => ends_cell(byte, separator)) else return false
  last = cell.bytes.find_last_where(byte => ends_cell(byte, separator)) else panic("there's one")
  tidy(cell[..first]).is_empty() and (not is_picked or tidy(cell[last + 1..]).is_empty())
}

fn ends_cell(byte: u8, separator: csv.Separator) -> Bool {
  byte == separator or byte is '\n' | '\r'
}

fn Columns.finds_ditto(self, record: [Text], separator: csv.Separator) -> Bool {
  claim result == has_ditto(record.map(cell => cell.bytes), separator, @first, @second)

  for at, cell in record {
    if is_ditto(cell, separator, at == @first or at == @second) { return true }
  }

  false
}

// Returns none for a blank row.
fn read_row(record: [Text], line: Size) -> Row? {
  spec bytes = record.map(cell => cell.bytes)
  claim succeeds == has_two_columns([bytes])
  claim if fails { fails :extra_column(at) and at == line }
  claim if succeeds {
    filled_rows([bytes]) == if result is some(row) { contents([row]) } else { [] }
  }

  cells = record.map(cell => tidy(cell))
  last_filled = try cells.find_last_where(cell => not cell.is_empty())
  if last_filled > 1 { fail Problem.extra_column(line) }
  Row { line, first: cells[0], second: cells.get(1) else "" }
}

// Reads the picked columns of a record, or all of it if there are none.
fn read_record(record: [Text], line: Size, separator: csv.Separator, columns: Columns?) -> Row? {
  spec bytes = record.map(cell => cell.bytes)
  claim if succeeds and result is some(row) { row.first != "" or row.second != "" }
  claim succeeds == fit([bytes], separator, columns)
  claim if succeeds {
    rows_in([bytes], columns) == if result is some(row) { contents([row]) } else { [] }
  }

  picked = columns else return read_row(record, line)
  if picked.finds_ditto(record, separator) { fail Problem.ditto(line) }
  if picked.is_too_long(record) { fail Problem.long_row(line) }
  read_row(picked.cut(record), line)
}

fn read_rows(text: Str, separator: csv.Separator, columns: Columns?) -> List<Row> {
  spec records = records_of(text, separator)
  claim succeeds == (is_csv(text, separator) and fit(records, separator, columns))
  claim if succeeds { contents(result) == rows_in(records, columns) }
  claim if succeeds {
    every row in result { row.first != "" or row.second != "" }
  }

  var reader = csv.reader(text, separator), rows = List<Row>()
  while reader.next() catch error { fail Problem.bad_csv(error) } {
    spec rest = csv.table_of(reader.remaining(), separator)

    invariant reader.separator_byte() == separator
      and not reader.is_exact()
      and not reader.has_failed()
    invariant is_csv(text, separator)
      == csv.is_table(reader.remaining(), separator, system.no_limit)
    invariant fit(records, separator, columns) == fit(rest, separator, columns)
    invariant rows_in(records, columns) == contents(rows) + rows_in(rest, columns)

    proof one_more_record(reader.row.map(cell => cell.bytes), rest, separator, columns)
    if read_record(reader.row, reader.line, separator, columns) is some(row) { rows.push(row) }
  }

  rows
}

fn read_separated(text: Str, separator: csv.Separator, is_paired: Bool, picks: Picks?) -> Study {
  claim succeeds == is_clear(text, separator, is_paired, picks)
  claim if succeeds { is_reading(result, text, separator, is_paired, picks) }
  claim if succeeds { is_named_by(result, picks) }

  allows_comma = separator == ';'  // Elsewhere, 1,500 could be fifteen hundred.
  proof if picks is some(names) { names_come_first(records_of(text, separator), names) }
  columns = picks.map(names => read_header(text, separator).find(names))
  study_of(read_rows(text, separator, columns), allows_comma, is_paired)
}

// The comma is last, since it may also be part of a name or a number.
const separators: List<csv.Separator> = [';', '\t', '|', ',']

fn is_blank_row(row: Str) -> Bool {
  _ = read_header(row, ',') catch problem { return problem is :empty }
  false
}

// Whether there are rows that aren't blank, and each has a semicolon outside quotes. A CSV reader
// can't tell, since it needs the separator and drops the quotes.
fn is_semicolon_sheet(file: [u8]) -> Bool {
  text = file.utf8() else return false
  var row_start = 0, is_quoted = false, has_semicolon = false
  for at, byte in file {
    if byte == '"' { is_quoted = not is_quoted }
    if is_quoted { continue }
    if byte == ';' { has_semicolon = true }
    if byte == '\n' {
      if not has_semicolon and not is_blank_row(text[row_start..=at]) { return false }
      (row_start, has_semicolon) = (at + 1, false)
    }
  }

  text.has(';') and (has_semicolon or is_blank_row(text[row_start..]))
}

fn starts_with_names(text: Str, separator: csv.Separator) -> Bool {
  header = read_header(text, separator) catch _ { return false }
  cells = header.names.filter(cell => not cell.is_empty())
  cells.size == 2 and cells.all(cell => is_name(cell))
}

// Returns the separator that was probably meant, so that a mistake is reported on the right line.
fn likeliest_separator(text: Str) -> csv.Separator {
  separators.first_where(separator => {
    text.bytes.count(byte => byte == separator) > 1 and starts_with_names(text, separator)
  }) else csv.guess_separator(text)
}

// The same for a sheet of any width. It's the one that finds both names, or else splits the first
// row and is on the most lines. The library's guess would take "Long, s;Short, s" for three names.
fn likeliest_separator_for(text: Str, picks: Picks, candidates: [csv.Separator]) -> csv.Separator {
  lines = text.lines()
  candidates.max_by(separator => {
    names = read_header(text, separator).names catch _ { List<Text>() }
    has_both = names.has(picks.first) and names.has(picks.second)
    (has_both, names.size > 1, lines.count(line => line.has(separator)))
  }) else panic("there are separators")
}

pub fn read(file: [u8], is_paired: Bool, picks: Picks? = none) -> Study {
  spec allowed = if picks is not none and is_semicolon_sheet(file) {
    ";\t|".bytes
  } else {
    ",;\t|".bytes
  }

  claim succeeds
    == (is_utf8(file) and any separator in allowed { is_clear(file, separator, is_paired, picks) })
  claim if succeeds {
    any separator in allowed { is_reading(result, file, separator, is_paired, picks) }
  }

  // The groups never change places, wherever their columns stand.
  claim if succeeds { is_named_by(result, picks) }

  text = file.utf8() else fail Problem.not_text

  // Cut at its commas, `Time, long;Time, short` over `2,41;2,18` would seem to have good columns.
  rules_out_commas = picks is not none and is_semicolon_sheet(file)
  candidates = separators.filter(separator => separator != ',' or not rules_out_commas)

  // Any other wrong separator leaves the right one inside some cell, which then isn't a number, or
  // isn't the name that was picked.
  for separator in candidates {
    return read_separated(text, separator, is_paired, picks) catch _ { continue }
  }

  likeliest = match picks {
    some(names) => likeliest_separator_for(text, names, candidates)
    none => likeliest_separator(text)
  }

  read_separated(text, likeliest, is_paired, picks)
}
