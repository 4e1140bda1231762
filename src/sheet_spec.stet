// What a file means, for the claims in sheet.stet. None of this is built.
part of sheet

spec fn is_digit(byte: u8) -> Bool { '0' <= byte <= '9' }

spec fn is_mark(byte: u8, allows_comma: Bool) -> Bool {
  byte == '.' or (allows_comma and byte == ',')
}

spec fn without_sign(cell: [u8]) -> [u8] {
  if cell.size > 0 and (cell[0] == '-' or cell[0] == '+') { cell[1..] } else { cell }
}

// After any sign there are digits, with at most one decimal mark and nothing else.
spec fn is_numeral(cell: [u8], allows_comma: Bool) -> Bool {
  body = without_sign(cell)
  (any byte in body { is_digit(byte) })
    and (every byte in body { is_digit(byte) or is_mark(byte, allows_comma) })
    and every later in 0..body.size {
      every earlier in 0..later { is_digit(body[earlier]) or is_digit(body[later]) }
    }
}

// A numeral stands for its digits, divided by ten for each of its places.
spec fn digits_of(cell: [u8]) -> Int {
  size = value_of_digits(without_sign(cell).filter(byte => is_digit(byte)), 10)
  if cell.size > 0 and cell[0] == '-' { -size } else { size }
}

spec fn places_of(cell: [u8]) -> Int {
  body = without_sign(cell)
  if body.find_where(byte => not is_digit(byte)) is some(mark) { body.size - mark - 1 } else { 0 }
}
