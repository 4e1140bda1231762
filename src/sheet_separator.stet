// Says which separators a file may have, and which was probably meant if none of them works.
part of sheet

// ## The separators to try

// The comma is last, since it may also be part of a name or a number.
const separators: List<csv.Separator> = [';', '\t', '|', ',']

// Cut at its commas, `Time, long;Time, short` over `2,41;2,18` would seem to have good columns to
// pick. Any other wrong separator leaves the right one inside some cell, which then isn't a number,
// or isn't the name that was picked.
fn possible_separators(file: [u8], picks: Picks?) -> List<csv.Separator> {
  rules_out_commas = picks is not none and is_semicolon_sheet(file)
  separators.filter(separator => separator != ',' or not rules_out_commas)
}

// Whether there are rows that aren't blank, and each has a semicolon outside quotes. A CSV reader
// can't tell, since it needs the separator and drops the quotes.
fn is_semicolon_sheet(file: [u8]) -> Bool {
  text = file.utf8() else return false
  var row_start = 0, is_quoted = false, has_semicolon = false
  for at, byte in file {
    if byte == '"' { is_quoted = not is_quoted }
    if is_quoted { continue }
    if byte == ';' { has_semicolon = true }
    if byte == '\n' {
      if not has_semicolon and not is_blank_between_commas(text[row_start..=at]) { return false }
      (row_start, has_semicolon) = (at + 1, false)
    }
  }

  text.has(';') and (has_semicolon or is_blank_between_commas(text[row_start..]))
}

// A comma sheet would skip a row such as `,"", `, so that's no sign that the sheet is one. A row
// with a misplaced quote isn't blank.
fn is_blank_between_commas(row: Str) -> Bool {
  first_filled = first_filled_row(row, ',') catch _ { return false }
  first_filled is none
}

// ## The separator to explain a refusal by

// Returns the one that was probably meant, so that the right mistake is reported, on the right
// line.
fn likeliest_separator(text: Str, picks: Picks?, possible: [csv.Separator]) -> csv.Separator {
  match picks {
    some(names) => guess_from_picked_names(text, names, possible)
    none => guess_from_two_names(text, possible)
  }
}

// Prefers a separator that finds both names, then one that splits the first row, and then the one
// that's on the most lines. The library's guess would take "Long, s;Short, s" for three names.
fn guess_from_picked_names(text: Str, picks: Picks, possible: [csv.Separator]) -> csv.Separator {
  lines = text.lines()
  possible.max_by(separator => {
    names = headings(text, separator)
    has_both = names.has(picks.first) and names.has(picks.second)
    (has_both, names.size > 1, lines.count(line => line.has(separator)))
  }) else panic("there are separators")
}

// Takes the first separator that's used more than once and leaves just two names in the first row,
// or else the library's guess.
fn guess_from_two_names(text: Str, possible: [csv.Separator]) -> csv.Separator {
  possible.first_where(separator => {
    if text.bytes.count(byte => byte == separator) <= 1 { return false }
    names = headings(text, separator).filter(name => not name.is_empty())
    names.size == 2 and names.all(name => is_name(name))
  }) else csv.guess_separator(text)
}

// The first row's cells, as this separator splits them. There are none if it can't.
fn headings(text: Str, separator: csv.Separator) -> List<Text> {
  header = first_filled_row(text, separator) catch _ { return [] }
  header?.names else []
}
