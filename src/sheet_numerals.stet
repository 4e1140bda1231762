// Reads the numbers in cells, and notices when a decimal mark could be a thousands mark.
part of sheet

// A number as it was written. 2.50 has the digits 250 and two places.
type Numeral { digits: Integer, places: Size }

fn read_numeral(cell: Str, allows_comma: Bool) -> Numeral? {
  claim (result is not none) == is_numeral(cell, allows_comma)
  claim if result is some(numeral) {
    numeral.digits.value() == digits_of(cell) and numeral.places == places_of(cell)
  }

  body = cell.strip_prefix("-") else cell.trim_prefix("+")
  prove body == without_sign(cell)
  (whole, after_mark) = body.cut(if allows_comma and body.has(',') { ',' } else { '.' })
  decimals = after_mark else ""
  digits = "{whole}{decimals}"
  size = try big.Nat.parse_decimal(digits, max_digits: cell.size)
  prove body.bytes.filter(byte => is_digit(byte)) == digits.bytes
  Numeral {
    digits: Integer.from_sign_and_magnitude(cell.starts_with("-"), size),
    places: decimals.size,
  }
}

fn Numeral.scaled_to(self, places: Size) -> Integer { @digits.mul(power_of_ten(places - @places)) }

// ## Thousands marks

fn uses_mark(rows: [Row], mark: Ascii) -> Bool {
  claim result == has_mark(contents(rows), mark)

  rows.any(row => row.first.has(mark) or row.second.has(mark))
}

fn reads_as_whole(cell: Str) -> Bool {
  claim result == is_whole(cell)

  read_numeral(cell, true)?.places == 0
}

fn could_be_whole(cell: Str) -> Bool {
  claim result == (cell.size == 0 or is_whole(cell) or is_like_thousands(cell))

  numeral = read_numeral(cell, true) else return cell.is_empty()
  numeral.places == 0
    or (numeral.places == 3 and numeral.digits.abs().to_int() is some(1000..=999_999))
}

// Beside 950,5, or among whole numbers such as 980, the cell 1.200 could be twelve hundred.
fn suggests_thousands(rows: [Row]) -> Bool {
  spec cells = contents(rows)
  claim result == ((has_mark(cells, '.') and has_mark(cells, ',')) or may_all_be_whole(cells))

  if uses_mark(rows, '.') and uses_mark(rows, ',') { return true }
  rows.any(row => reads_as_whole(row.first) or reads_as_whole(row.second))
    and rows.all(row => could_be_whole(row.first) and could_be_whole(row.second))
}
