// Takes the two groups' cells from each record, which is a row as the CSV reader splits it. A
// record is refused if it isn't clear which cells those are.
part of sheet

// A row that isn't blank. Either of its cells may be empty.
type Row { line: Size, first: Text, second: Text }

// Drops the space around a cell, and puts it on one line.
fn tidy(cell: Str) -> Text {
  claim result == tidied(cell)

  // What has no space in it, as a number doesn't, is left exactly as it was.
  claim if every byte in cell.bytes { '!' <= byte <= '~' } { result == cell }

  unicode.trim(cell).words().list().join(" ")
}

// The first row that isn't blank, with its cells tidied.
type Header { line: Size, names: List<Text> }

// Returns none if every row is blank. It only fails if the text isn't CSV with this separator.
fn first_filled_row(text: Str, separator: csv.Separator) -> Header? {
  spec records = records_of(text, separator)
  claim if is_csv(text, separator) { succeeds }
  claim if succeeds {
    names_in(records) == if result is some(header) { header.names.map(it => it.bytes) } else { [] }
  }

  var reader = csv.reader(text, separator)
  while reader.next() catch error { fail Problem.bad_csv(error) } {
    invariant reader.separator_byte() == separator
      and not reader.is_exact()
      and not reader.has_failed()
    invariant reader.names.size == 0 and reader.max_cells == system.no_limit
    invariant is_csv(text, separator)
      == csv.is_table(reader.remaining(), separator, system.no_limit)
    invariant names_in(records) == names_in(csv.table_of(reader.remaining(), separator))

    names = reader.row.map(cell => tidy(cell))
    if names.any(name => not name.is_empty()) { return Header { line: reader.line, names } }
  }

  none
}

// Refuses a record that has anything past its second cell. Returns the two, or none if both are
// blank.
fn check_two_columns(record: [Text], line: Size) -> Row? {
  spec bytes = record.map(cell => cell.bytes)
  claim succeeds == has_two_columns([bytes])
  claim if fails { fails :extra_column(at) and at == line }
  claim if succeeds {
    filled_rows([bytes]) == if result is some(row) { contents([row]) } else { [] }
  }

  cells = record.map(cell => tidy(cell))
  last_filled = try cells.find_last_where(cell => not cell.is_empty())
  if last_filled > 1 { fail Problem.extra_column(line) }
  Row { line, first: cells[0], second: cells.get(1) else "" }
}

// Takes the picked columns of a record, or its only two if none are picked.
fn Row.of(record: [Text], line: Size, separator: csv.Separator, columns: Columns?) -> Row? {
  spec bytes = record.map(cell => cell.bytes)
  spec positions = positions_of(columns)
  claim if succeeds and result is some(row) { row.first != "" or row.second != "" }
  claim succeeds == has_clear_columns([bytes], separator, positions)
  claim if succeeds {
    group_rows([bytes], positions) == if result is some(row) { contents([row]) } else { [] }
  }

  picked = columns else return check_two_columns(record, line)
  if picked.finds_ditto(record, separator) { fail Problem.ditto(line) }
  if picked.is_too_long(record) { fail Problem.long_row(line) }
  check_two_columns(picked.cut(record), line)
}

fn read_rows(text: Str, separator: csv.Separator, columns: Columns?) -> List<Row> {
  spec records = records_of(text, separator)
  spec positions = positions_of(columns)
  claim succeeds == (is_csv(text, separator) and has_clear_columns(records, separator, positions))
  claim if succeeds { contents(result) == group_rows(records, positions) }
  claim if succeeds {
    every row in result { row.first != "" or row.second != "" }
  }

  var reader = csv.reader(text, separator), rows = List<Row>()
  while reader.next() catch error { fail Problem.bad_csv(error) } {
    spec rest = csv.table_of(reader.remaining(), separator)

    invariant reader.separator_byte() == separator
      and not reader.is_exact()
      and not reader.has_failed()
    invariant is_csv(text, separator)
      == csv.is_table(reader.remaining(), separator, system.no_limit)
    invariant has_clear_columns(records, separator, positions)
      == has_clear_columns(rest, separator, positions)
    invariant group_rows(records, positions) == contents(rows) + group_rows(rest, positions)

    proof one_more_record(reader.row.map(cell => cell.bytes), rest, separator, positions)
    if Row.of(reader.row, reader.line, separator, columns) is some(row) { rows.push(row) }
  }

  rows
}

// ## Picked columns

// Returns the record as it would be in a file with just these two columns.
fn Columns.cut(self, record: [Text]) -> List<Text> {
  [record.get(@first) else "", record.get(@second) else ""]
}

// A cell too many may have moved the measurements, even if the last cell is empty.
fn Columns.is_too_long(self, record: [Text]) -> Bool {
  record.size > @count and record.any(cell => not tidy(cell).is_empty())
}

// Two ditto marks (") are read as the quotes around one cell, which swallows all that's between
// them. A picked cell has to look like that at both ends, since its name or number is checked
// anyway.
fn is_ditto(cell: Str, separator: csv.Separator, is_picked: Bool) -> Bool {
  claim result
    == (opens_with_break(cell, separator) and (not is_picked or closes_with_break(cell, separator)))

  first = cell.bytes.find_where(byte => ends_cell(byte, separator)) else return false
  last = cell.bytes.find_last_where(byte => ends_cell(byte, separator)) else panic("there's one")
  tidy(cell[..first]).is_empty() and (not is_picked or tidy(cell[last + 1..]).is_empty())
}

fn ends_cell(byte: u8, separator: csv.Separator) -> Bool {
  byte == separator or byte is '\n' | '\r'
}

fn Columns.finds_ditto(self, record: [Text], separator: csv.Separator) -> Bool {
  claim result == has_ditto(record.map(cell => cell.bytes), separator, @first, @second)

  for at, cell in record {
    if is_ditto(cell, separator, at == @first or at == @second) { return true }
  }

  false
}
