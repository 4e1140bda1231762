// How wide a text is, and so how large it can be written. The viewer chooses the font, so the width
// is never known, and it's measured in two ways:
// - The estimate is about right for ordinary words and numbers. It lays the picture out, by sizing
//   boxes and shrinking long texts until they look right. But capitals and other alphabets can be
//   far wider.
// - The bound holds for any characters, so it keeps a text from being cut off. But it's too wide
//   for a layout, where it would leave boxes half empty.
//
// A new label should go through drawing.line or drawing.pill, which use both. The estimate alone
// only suits digits, as on a measurement's chip.
import unicode

// ## The estimate

pub fn estimated_width(text: Str, size: F64) -> F64 {
  0.6 * size * F64(unicode.display_width(text))
}

// Returns `size`, or less if the text would be wider than `width`. It's rounded to a hundredth.
pub fn size_to_suit(text: Str, size: F64, width: F64) -> F64 {
  needed = estimated_width(text, size)
  if needed <= width { size } else { (size * width / needed * 100.0).round() / 100.0 }
}

// ## The bound

// Returns the largest size, to a hundredth, at which the text can't be wider than `room`.
pub fn largest_safe_size(text: Str, room: F64) -> F64 {
  widest = text.char_list().sum(character => widest_share(character))
  (100.0 * room / widest).floor() / 100.0
}

// The most of the font's size that a character takes in DejaVu Sans Bold, which is about as wide
// as a system's font gets, or in a font that stands in for it.
fn widest_share(character: Char) -> F64 {
  match character {
    ' ' | '\'' | 'i' | 'j' | 'l' => 0.35
    '.' | ',' | ':' | ';' | 'I' | 'J' => 0.41
    '!' | '(' | ')' | '-' | 'f' | 'r' | 't' => 0.5
    '?' | 'c' | 's' | 'z' => 0.6
    '%' | '@' | 'M' | 'W' | 'm' | 'w' | 'ж' | 'ф' | 'ш' | 'щ' | 'ы' | 'ю' => 1.11
    '0'..='9' | 'a' | 'e' | 'k' | 'o' | 'v' | 'x' | 'y' => 0.7
    'a'..='z' | 'E' | 'F' | 'L' | 'T' => 0.72
    '!'..='~' | '−' | 'α'..='ω' | 'а'..='я' => 0.88
    // Most alphabets.
    '\u{a0}'..='\u{1c3}' | '\u{300}'..='\u{fff}' | '\u{1e00}'..='\u{202f}' => 1.41
    '\u{3000}'..='\u{9fff}' | '\u{ac00}'..='\u{d7ff}' => 1.25  // Chinese, Japanese and Korean.
    else => 2.02
  }
}
