// What a file means, for the claims in sheet.stet. None of this is built.
part of sheet

spec fn is_digit(byte: u8) -> Bool { '0' <= byte <= '9' }

spec fn is_mark(byte: u8, allows_comma: Bool) -> Bool {
  byte == '.' or (allows_comma and byte == ',')
}

spec fn without_sign(cell: [u8]) -> [u8] {
  if cell.size > 0 and (cell[0] == '-' or cell[0] == '+') { cell[1..] } else { cell }
}

// After any sign there are digits, with at most one decimal mark and nothing else.
spec fn is_numeral(cell: [u8], allows_comma: Bool) -> Bool {
  body = without_sign(cell)
  (any byte in body { is_digit(byte) })
    and (every byte in body { is_digit(byte) or is_mark(byte, allows_comma) })
    and every later in 0..body.size {
      every earlier in 0..later { is_digit(body[earlier]) or is_digit(body[later]) }
    }
}

// A numeral stands for its digits, divided by ten for each of its places.
spec fn digits_of(cell: [u8]) -> Int {
  size = value_of_digits(without_sign(cell).filter(byte => is_digit(byte)), 10)
  if cell.size > 0 and cell[0] == '-' { -size } else { size }
}

spec fn places_of(cell: [u8]) -> Int {
  body = without_sign(cell)
  if body.find_where(byte => not is_digit(byte)) is some(mark) { body.size - mark - 1 } else { 0 }
}

// ## From records to rows

// A cell without the space around it, and with single spaces between its words.
spec fn tidied(cell: [u8]) -> [u8] {
  opaque
  text = cell.utf8() else return cell
  if text.size > Size.max_items() { return cell }
  unicode.trim(text).bytes.word_list().join(" ")
}

spec data Cells { first: List<u8>, second: List<u8> }

spec fn cells_of(record: [List<u8>]) -> Cells {
  Cells {
    first: if record.size > 0 { tidied(record[0]) } else { "" },
    second: if record.size > 1 { tidied(record[1]) } else { "" },
  }
}

spec fn filled_rows(records: [List<List<u8>>]) -> List<Cells> {
  records.map(record => cells_of(record)).filter(row => row.first.size > 0 or row.second.size > 0)
}

spec fn has_two_columns(records: [List<List<u8>>]) -> Bool {
  every record in records {
    every at in 2..record.size { tidied(record[at]).size == 0 }
  }
}

spec fn records_of(text: [u8], separator: u8) -> List<List<List<u8>>> {
  csv.table_of(csv.without_bom(text, true), separator)
}

spec fn is_csv(text: [u8], separator: u8) -> Bool {
  csv.is_table(csv.without_bom(text, true), separator, system.no_limit)
}

spec fn contents(rows: [Row]) -> List<Cells> {
  rows.map(row => Cells { first: row.first.bytes, second: row.second.bytes })
}
