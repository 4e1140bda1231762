fn values_of(text: Str) -> Text {
  found = read(text, false)
  found.measurements().map(value => value.to_fixed(found.places)).join(" ")
}

expect values_of("A,B\n1.5,2\n-.25,+3.\n") == "1.50 -0.25 2.00 3.00"
expect values_of("\u{feff}A,B,\r\n 1 ,2,\r\n,,\r\n\r\n,3\r\n4\r\n") == "1 4 2 3"
expect values_of("A;B\n1,5;2,25\n3;4.5\n") == "1.50 3.00 2.25 4.50"
expect values_of("A\tB\n1.5\t2\n\t3\n") == "1.5 2.0 3.0"
expect values_of("A,B\n12345.5,2.3333333333333335\n") == "12345.5000000000000000 2.3333333333333335"

expect read("\"Long,\n wings\",10 cm\n1,2\n", false).first_name == "Long, wings"

expect read([0xff], false) fails :not_text
expect read(" \n,\n", false) fails :empty
expect read("A,B\n\"1,2\n", false) fails :bad_csv(_)
expect read("1.5,2\n3,4\n", false) fails :no_names(1)
expect read("\nA\n3\n", false) fails :no_names(2)
expect read("A,B,C\n1,2,3\n", false) fails :extra_column(1)
expect read("A,B\n1,5,2,5\n", false) fails :extra_column(2)
expect read("A\tB\n1,500\t2\n", false) fails :not_a_number(2, "1,500")
expect read("A,B\n1,\n", false) fails :empty_group("B")
expect read("A,B\n", true) fails :empty_group("A")

test "what isn't a plain number is refused" {
  cell = each("2.3s", "1e3", "NaN", ".", "-", ".-5", "1.2.3", "1 000", "--1", "1_0", "0x10")
  expect read("A,B\n1,2\n3,{cell}\n", false) fails :not_a_number(3, _)
}

test "gaps in different rows can't pair up the wrong measurements" {
  expect read("A,B\n1,2\n3,\n,4\n", true) fails :no_partner(3)
}

type Written { digits: i32, places: Places }
type Places = Size where it <= 5

fn Written.text(self) -> Text {
  fraction.Fraction.of(@digits, 10.pow(@places)).to_fixed(@places)
}

test "every measurement is read exactly, into its own group" (rows: List<(Written?, Written?)>) {
  all_rows = rows + [(Written { digits: 1, places: 5 }, Written { digits: 2, places: 0 })]
  var text = "A,B\n"
  for (first, second) in all_rows {
    text.add("{first?.text() else ""},{second?.text() else ""}\n")
  }

  (firsts, seconds) = (all_rows.filter_map(row => row.0), all_rows.filter_map(row => row.1))

  found = read(text, false)
  expect found.design.first_size == firsts.size
  expect found.values
    == (firsts + seconds).map(it => Integer.from_int(Int(it.digits) * 10.pow(5 - it.places)))
}

test "a damaged file is read or refused" (position: u8, new_byte: u8?, is_paired: Bool) {
  var file = copy "\"A\",B\r\n1.5,-2\n3,4.25\n".bytes
  at = Int(position) % file.size
  if new_byte is some(byte) { file[at] = byte } else { file.truncate(at) }
  _ = read(file, is_paired) catch problem { expect not problem.message().is_empty() }
}
