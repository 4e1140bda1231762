// Writes measurements out as files, for the generated tests in sheet.tests.
import random
import ./fraction { Fraction }

pub data Written { digits: i32, places: Places }
pub type Places = Size where it <= 5

fn Written.text(self) -> Text { Fraction.of(@digits, 10.pow(@places)).to_fixed(@places) }

// A generated study ends with this, so that neither group is empty and there are five places.
pub const last_row: (Written?, Written?) =
  (Written { digits: 1, places: 5 }, Written { digits: 2, places: 0 })

pub table Separator | text: Str {
  comma             | ","
  semicolon         | ";"
  tab               | "\t"
  bar               | "|"
}

pub type Dress = bare | quoted | padded

// The ways that spreadsheets and people write the same two columns.
pub data Layout {
  separator: Separator,
  has_decimal_commas: Bool,
  has_commas_in_names: Bool,
  has_short_rows: Bool,  // A row with no second measurement has no separator.
  has_crlf: Bool,
  has_blank_start: Bool,
  dress: Dress,
}

pub fn Layout.cell(self, text: Str) -> Text {
  if @dress == :quoted or text.contains(@separator.text) { return "\"{text}\"" }
  if @dress == :padded { " {text}\u{a0}" } else { text }
}

fn Layout.numeral(self, written: Written?) -> Text {
  text = written?.text() else ""
  if @has_decimal_commas and @separator == :semicolon { text.replace(".", ",") } else { text }
}

pub fn Layout.names(self) -> (Text, Text) {
  if @has_commas_in_names { ("Wings, long", "Short") } else { ("A", "B") }
}

// The line that a row of measurements is on.
pub fn Layout.line_of(self, row: Int) -> Int { row + 2 + Int(@has_blank_start) }

pub fn Layout.cells(self, rows: [(Written?, Written?)]) -> List<(Text, Text)> {
  rows.map(((first, second)) => (@numeral(first), @numeral(second)))
}

// Writes out rows whose cells are already as they're written.
pub fn Layout.file(self, rows: [List<Text>]) -> Text {
  var file: Text = if @has_blank_start { "\u{feff} \n" } else { "" }
  for cells in rows {
    file.add(cells.join(@separator.text))
    file.add(if @has_crlf { "\r\n" } else { "\n" })
  }

  file
}

// Writes a file of just the two columns, under their names.
pub fn Layout.narrow_file(self, rows: [(Text, Text)]) -> Text {
  @file(([@names()] + rows).map(((first, second)) => {
    var cells: List<Text> = [@cell(first)]
    if not second.is_empty() or not @has_short_rows { cells.push(@cell(second)) }
    cells
  }))
}

// What the columns that aren't picked may hold.
pub const clutter: List<Text> = [
  "", "", "Ann", "7", "1.200", "2,5", "n/a", "Lee, Ann", "a;b", "a|b", "a\tb", "8.1.2027",
]

// Puts the two columns anywhere among up to four others, in either order. Returns each row's cells
// as they're written, starting with the names.
pub fn Layout.wide_rows(self, rows: [(Text, Text)], seed: Int) -> List<List<Text>> {
  var rng = random.new(seed), written = List<List<Text>>()
  var order = List.filled_by(2 + rng.below(5), at => at)
  rng.shuffle(edit order)
  for (first, second) in [@names()] + rows {
    var cells = List<Text>()
    for column in order {
      cells.push(match column {
        0 => first
        1 => second
        else => clutter[rng.below(clutter.size)]
      })
    }

    // The first row keeps its blank names, as a spreadsheet's does.
    while @has_short_rows and first != @names().0 and cells.last() == "" { _ = cells.pop() }
    written.push(cells.map(cell => @cell(cell)))
  }

  written
}
