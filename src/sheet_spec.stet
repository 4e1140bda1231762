// What a file means, for the claims in sheet.stet and its other parts. None of this is built.
part of sheet

// ## Numerals

spec fn is_digit(byte: u8) -> Bool { '0' <= byte <= '9' }

spec fn is_mark(byte: u8, allows_comma: Bool) -> Bool {
  byte == '.' or (allows_comma and byte == ',')
}

spec fn without_sign(cell: [u8]) -> [u8] {
  if cell.size > 0 and (cell[0] == '-' or cell[0] == '+') { cell[1..] } else { cell }
}

// After any sign there are digits, with at most one decimal mark and nothing else.
spec fn is_numeral(cell: [u8], allows_comma: Bool) -> Bool {
  body = without_sign(cell)
  (any byte in body { is_digit(byte) })
    and (every byte in body { is_digit(byte) or is_mark(byte, allows_comma) })
    and every later in 0..body.size {
      every earlier in 0..later { is_digit(body[earlier]) or is_digit(body[later]) }
    }
}

// A numeral stands for its digits, divided by ten for each of its places.
spec fn digits_of(cell: [u8]) -> Int {
  size = value_of_digits(without_sign(cell).filter(byte => is_digit(byte)), 10)
  if cell.size > 0 and cell[0] == '-' { -size } else { size }
}

spec fn places_of(cell: [u8]) -> Int {
  body = without_sign(cell)
  if body.find_where(byte => not is_digit(byte)) is some(mark) { body.size - mark - 1 } else { 0 }
}

// ## From records to rows

// A cell without the space around it, and with single spaces between its words.
spec fn tidied(cell: [u8]) -> [u8] {
  opaque
  text = cell.utf8() else return cell
  if text.size > Size.max_items() { return cell }  // No real text is this long.
  unicode.trim(text).bytes.word_list().join(" ")
}

spec data Cells { first: List<u8>, second: List<u8> }

spec fn cells_of(record: [List<u8>]) -> Cells {
  Cells {
    first: if record.size > 0 { tidied(record[0]) } else { "" },
    second: if record.size > 1 { tidied(record[1]) } else { "" },
  }
}

spec fn filled_rows(records: [List<List<u8>>]) -> List<Cells> {
  records.map(record => cells_of(record)).filter(row => row.first.size > 0 or row.second.size > 0)
}

spec fn has_two_columns(records: [List<List<u8>>]) -> Bool {
  every record in records {
    every at in 2..record.size { tidied(record[at]).size == 0 }
  }
}

spec fn records_of(text: [u8], separator: u8) -> List<List<List<u8>>> {
  csv.table_of(csv.without_bom(text, true), separator)
}

spec fn is_csv(text: [u8], separator: u8) -> Bool {
  csv.is_table(csv.without_bom(text, true), separator, system.no_limit)
}

spec fn contents(rows: [Row]) -> List<Cells> {
  rows.map(row => Cells { first: row.first.bytes, second: row.second.bytes })
}

// ## Finding the picked columns

// The tidied cells of the first record that isn't blank.
spec fn names_in(records: [List<List<u8>>]) -> List<List<u8>> {
  record = records.first() else return []
  names = record.map(cell => tidied(cell))
  if any name in names { name.size > 0 } { names } else { names_in(records[1..]) }
}

spec fn has_once(names: [List<u8>], name: [u8]) -> Bool { names.count(it => it == name) == 1 }

spec fn position_of(names: [List<u8>], name: [u8]) -> Int { names.find(name) else names.size }

// Each picked name, if there are any, is that of exactly one column.
spec fn has_picked_names(records: [List<List<u8>>], picks: Picks?) -> Bool {
  picked = picks else return true
  has_once(names_in(records), picked.first) and has_once(names_in(records), picked.second)
}

// Where the picked columns stand, and how many the first row has. Every rule below goes by these,
// whether they come from the file's names or from the Columns that the code found.
spec data Positions { first: Int, second: Int, count: Int }

spec fn picked_positions(records: [List<List<u8>>], picks: Picks?) -> Positions? {
  picked = picks else return none
  names = names_in(records)
  Positions {
    first: position_of(names, picked.first),
    second: position_of(names, picked.second),
    count: names.size,
  }
}

spec fn positions_of(columns: Columns?) -> Positions? {
  found = columns else return none
  Positions { first: found.first, second: found.second, count: found.count }
}

// ## The groups' cells

spec fn is_blank(record: [List<u8>]) -> Bool {
  every cell in record { tidied(cell).size == 0 }
}

// No cell stands past the `count` columns of the first row, unless its whole record is blank.
spec fn has_no_long_row(records: [List<List<u8>>], count: Int) -> Bool {
  every record in records { record.size <= count or is_blank(record) }
}

spec fn is_break(byte: u8, separator: u8) -> Bool {
  byte == separator or byte == '\n' or byte == '\r'
}

// A ditto mark is a quote that's alone in its cell. So what two of them enclose begins and ends,
// spaces aside, with a separator or a line break.
spec fn opens_with_break(cell: [u8], separator: u8) -> Bool {
  at = cell.find_where(byte => is_break(byte, separator)) else return false
  tidied(cell[..at]).size == 0
}

spec fn closes_with_break(cell: [u8], separator: u8) -> Bool {
  at = cell.find_last_where(byte => is_break(byte, separator)) else return false
  tidied(cell[at + 1..]).size == 0
}

// `first` and `second` are the picked columns.
spec fn has_ditto(record: [List<u8>], separator: u8, first: Int, second: Int) -> Bool {
  any at, cell in record {
    opens_with_break(cell, separator)
      and ((at != first and at != second) or closes_with_break(cell, separator))
  }
}

// Whether it's clear which two cells of each record belong to the groups.
spec fn has_clear_columns(records: [List<List<u8>>], separator: u8, positions: Positions?) -> Bool {
  picked = positions else return has_two_columns(records)
  has_no_long_row(records, picked.count) and every record in records {
    not has_ditto(record, separator, picked.first, picked.second)
  }
}

// The records of a file with just these two columns, in this order.
spec fn just_two(records: [List<List<u8>>], first: Int, second: Int) -> List<List<List<u8>>> {
  records.map(record => [record.get(first) else "", record.get(second) else ""])
}

// The groups' two cells from each record, unless both are blank.
spec fn group_rows(records: [List<List<u8>>], positions: Positions?) -> List<Cells> {
  picked = positions else return filled_rows(records)
  filled_rows(just_two(records, picked.first, picked.second))
}

// No row above the names can be taken for them.
proof fn names_come_first(records: [List<List<u8>>], picks: Picks) {
  spec names = names_in(records)
  spec rows = group_rows(records, picked_positions(records, picks))
  claim if has_picked_names(records, picks) {
    rows.size > 0 and rows[0].first == picks.first and rows[0].second == picks.second
  }

  if records.size > 0 and has_picked_names(records, picks) {
    spec first = position_of(names, picks.first)
    spec second = position_of(names, picks.second)
    spec cut = just_two(records, first, second)
    spec top = cells_of(cut[0])
    prove names[first] == picks.first and names[second] == picks.second
    prove cut == [cut[0]] + just_two(records[1..], first, second)
    if any name in records[0].map(cell => tidied(cell)) { name.size > 0 } {
      prove top.first == picks.first and top.second == picks.second
      prove rows == [top] + filled_rows(just_two(records[1..], first, second))
    } else {
      names_come_first(records[1..], picks)
      prove tidied("") == ""
    }
  }
}

// The rules can be applied a record at a time.
proof fn one_more_record(
  record: [List<u8>],
  rest: [List<List<u8>>],
  separator: u8,
  positions: Positions?,
) {
  claim has_clear_columns([record] + rest, separator, positions)
    == (has_clear_columns([record], separator, positions)
      and has_clear_columns(rest, separator, positions))
  claim group_rows([record] + rest, positions)
    == group_rows([record], positions) + group_rows(rest, positions)

  // Cutting out the two columns goes a record at a time too. Saying so spares a long search.
  if positions is some(picked) {
    spec top = just_two([record], picked.first, picked.second)
    spec others = just_two(rest, picked.first, picked.second)
    prove just_two([record] + rest, picked.first, picked.second) == top + others
    prove filled_rows(top + others) == filled_rows(top) + filled_rows(others)
  }
}

// ## From rows to a study

spec fn has_names(rows: [Cells]) -> Bool {
  names = rows.first() else return false
  names.first.size > 0
    and not is_numeral(names.first, true)
    and names.second.size > 0
    and not is_numeral(names.second, true)
}

spec fn is_allowed_cell(cell: [u8], allows_comma: Bool, is_paired: Bool) -> Bool {
  if cell.size == 0 { not is_paired } else { is_numeral(cell, allows_comma) }
}

spec fn first_column(rows: [Cells]) -> List<List<u8>> {
  rows.map(row => row.first).filter(cell => cell.size > 0)
}

spec fn second_column(rows: [Cells]) -> List<List<u8>> {
  rows.map(row => row.second).filter(cell => cell.size > 0)
}

spec fn has_mark(rows: [Cells], mark: u8) -> Bool {
  any row in rows { row.first.has(mark) or row.second.has(mark) }
}

spec fn has_three_places(rows: [Cells]) -> Bool {
  any row in rows { places_of(row.first) == 3 or places_of(row.second) == 3 }
}

spec fn is_whole(cell: [u8]) -> Bool { is_numeral(cell, true) and places_of(cell) == 0 }

// From 1.000 to 999.999, with either sign and either mark.
spec fn is_like_thousands(cell: [u8]) -> Bool {
  is_numeral(cell, true) and places_of(cell) == 3 and 1000 <= digits_of(cell).abs() <= 999_999
}

spec fn may_all_be_whole(rows: [Cells]) -> Bool {
  (any row in rows { is_whole(row.first) or is_whole(row.second) }) and every row in rows {
    (row.first.size == 0 or is_whole(row.first) or is_like_thousands(row.first))
      and (row.second.size == 0 or is_whole(row.second) or is_like_thousands(row.second))
  }
}

spec fn may_mark_thousands(rows: [Cells]) -> Bool {
  has_three_places(rows)
    and ((has_mark(rows, '.') and has_mark(rows, ',')) or may_all_be_whole(rows))
}

// Whether there are two names, each with measurements under it, and no cell is in doubt.
spec fn can_make_study(rows: [Cells], allows_comma: Bool, is_paired: Bool) -> Bool {
  has_names(rows)
    and first_column(rows[1..]).size > 0
    and second_column(rows[1..]).size > 0
    and not (allows_comma and may_mark_thousands(rows[1..]))
    and every row in rows[1..] {
      is_allowed_cell(row.first, allows_comma, is_paired)
        and is_allowed_cell(row.second, allows_comma, is_paired)
    }
}

// Whether `value`, in units of the last of so many places, is the number that's in the cell.
spec fn is_value_of(value: Integer, places: Int, cell: [u8]) -> Bool {
  places_of(cell) <= places
    and value.value() == digits_of(cell) * big.power(10, places - places_of(cell))
}

// The study has each filled cell once, in its own column's group, and nothing else.
spec fn is_study_of(study: Study, rows: [Cells], is_paired: Bool) -> Bool {
  if rows.size == 0 { return false }
  (firsts, seconds) = (first_column(rows[1..]), second_column(rows[1..]))
  study.first_name == rows[0].first
    and study.second_name == rows[0].second
    and study.design.is_paired == is_paired
    and study.design.first_size == firsts.size
    and study.design.second_size == seconds.size
    and (every at, cell in firsts + seconds { is_value_of(study.values[at], study.places, cell) })
    // Partners come from the same row.
    and (not is_paired
      or (firsts == rows[1..].map(row => row.first)
        and seconds == rows[1..].map(row => row.second)))
}

spec fn are_numerals_of(numerals: [Numeral], cells: [List<u8>]) -> Bool {
  numerals.size == cells.size and every at, numeral in numerals {
    numeral.digits.value() == digits_of(cells[at]) and numeral.places == places_of(cells[at])
  }
}

// Whether the row that a problem points to really has that problem.
spec fn is_fault_in(problem: Problem, rows: [Row], allows_comma: Bool) -> Bool {
  match problem {
    :empty => rows.size == 0
    :no_names(line) => rows.size > 0 and rows[0].line == line and not has_names(contents(rows))
    :not_a_number(line, cell) => not is_numeral(cell, allows_comma) and any row in rows {
      row.line == line and (row.first == cell or row.second == cell)
    }
    :unclear_mark(line, cell) => places_of(cell) == 3 and any row in rows {
      row.line == line and (row.first == cell or row.second == cell)
    }
    :no_partner(line) => any row in rows {
      row.line == line and (row.first == "" or row.second == "")
    }
    :empty_group(name) => rows.size > 0
      and ((name == rows[0].first and first_column(contents(rows[1..])).size == 0)
        or (name == rows[0].second and second_column(contents(rows[1..])).size == 0))
    :not_text | :bad_csv(_) | :extra_column(_) | :long_row(_) | :ditto(_) => false
    :no_column(_, _, _) | :repeated_name(_, _) => false
  }
}

// ## The whole file

// Whether the file follows every rule, when it's split at this separator.
spec fn follows_the_rules(text: [u8], separator: u8, is_paired: Bool, picks: Picks?) -> Bool {
  opaque
  records = records_of(text, separator)
  positions = picked_positions(records, picks)
  is_csv(text, separator)
    and has_picked_names(records, picks)
    and has_clear_columns(records, separator, positions)
    and can_make_study(group_rows(records, positions), separator == ';', is_paired)
}

// Whether the file follows the rules, and this is the study that's written in it.
spec fn is_study_in_file(
  study: Study,
  text: [u8],
  separator: u8,
  is_paired: Bool,
  picks: Picks?,
) -> Bool {
  opaque
  records = records_of(text, separator)
  follows_the_rules(text, separator, is_paired, picks)
    and is_study_of(study, group_rows(records, picked_positions(records, picks)), is_paired)
}

spec fn is_named_by(study: Study, picks: Picks?) -> Bool {
  picked = picks else return true
  study.first_name == picked.first and study.second_name == picked.second
}
