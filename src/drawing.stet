// Pieces that all parts of the picture use.
import markup
import unicode
import ./axis { Axis }
import ./fraction { Fraction }
import ./timeline { Span }

pub const width = 1200.0
pub const height = 900.0
pub const card_width = width - 48.0
pub const tick_spacing = 70

// Rounds a length, to keep the file small.
pub fn px(length: F64) -> F64 { (length * 100.0).round() / 100.0 }

// Shows `content` only during `span`. A viewer that doesn't animate never shows it.
pub fn during(span: Span, content: Html) -> Html {
  "<g class='brief' visibility='hidden' style='--at:{span.start}ms;--for:{span.length}ms'>\n{content}</g>\n"
}

// Shows `content` from `start` on.
pub fn from(start: Int, content: Html) -> Html {
  "<g class='later' style='--at:{start}ms'>\n{content}</g>\n"
}

// An estimate for ordinary words and numbers, since the viewer chooses the font.
pub fn text_width(text: Str, size: F64) -> F64 { 0.6 * size * F64(unicode.display_width(text)) }

// Returns `size`, or less if the text would be wider than `room`.
pub fn fitted_size(text: Str, size: F64, room: F64) -> F64 {
  needed = text_width(text, size)
  if needed <= room { size } else { px(size * room / needed) }
}

// The most of the font's size that a character takes in DejaVu Sans Bold, which is about as wide
// as a system's font gets, or in a font that stands in for it.
fn widest_share(character: Char) -> F64 {
  match character {
    ' ' | '\'' | 'i' | 'j' | 'l' => 0.35
    '.' | ',' | ':' | ';' | 'I' | 'J' => 0.41
    '!' | '(' | ')' | '-' | 'f' | 'r' | 't' => 0.5
    '?' | 'c' | 's' | 'z' => 0.6
    '%' | '@' | 'M' | 'W' | 'm' | 'w' | 'ж' | 'ф' | 'ш' | 'щ' | 'ы' | 'ю' => 1.11
    '0'..='9' | 'a' | 'e' | 'k' | 'o' | 'v' | 'x' | 'y' => 0.7
    'a'..='z' | 'E' | 'F' | 'L' | 'T' => 0.72
    '!'..='~' | '−' | 'α'..='ω' | 'а'..='я' => 0.88
    // Most alphabets.
    '\u{a0}'..='\u{1c3}' | '\u{300}'..='\u{fff}' | '\u{1e00}'..='\u{202f}' => 1.41
    '\u{3000}'..='\u{9fff}' | '\u{ac00}'..='\u{d7ff}' => 1.25  // Chinese, Japanese and Korean.
    else => 2.02
  }
}

// A line of text that shrinks to fit across a card, and is never wider than `room`.
pub fn line(text: Str, x: F64, y: F64, size: F64, class: Str, room: F64 = card_width) -> Html {
  widest = text.char_list().sum(character => widest_share(character))
  fitted = min(fitted_size(text, size, 1080.0), (100.0 * room / widest).floor() / 100.0)
  "<text class='{class}' x='{px(x)}' y='{px(y)}' font-size='{fitted}'>{text}</text>\n"
}

pub fn card(top: F64, bottom: F64) -> Html {
  "<rect class='card' x='24' y='{top}' width='{card_width}' height='{bottom - top}' rx='14'/>\n"
}

fn pill_text_size(text: Str) -> F64 { fitted_size(text, 14.0, 300.0) }

pub fn pill_width(text: Str) -> F64 { text_width(text, pill_text_size(text)) + 18.0 }

// Returns the center nearest to `x` that keeps a pill on the card.
pub fn pill_middle(text: Str, x: F64) -> F64 {
  half = pill_width(text) / 2.0
  x.clamp(32.0 + half, width - 32.0 - half)
}

// White text in a rounded box.
pub fn pill(text: Str, middle: F64, y: F64, class: Str) -> Html {
  size = pill_text_size(text)
  half = pill_width(text) / 2.0
  label = line(text, middle, y + 0.35 * size, size, "white bold middle", room: 2.0 * half)
  "<rect class='{class}' x='{px(middle - half)}' y='{y - 11.0}' width='{px(2.0 * half)}' height='22' rx='11'/>{label}"
}

// Grid lines from `top` to `bottom`, each with its number below.
pub fn grid(axis: Axis, top: F64, bottom: F64, label: fn(Fraction, Size) -> Text) -> Html {
  parts = axis.ticks(tick_spacing, 50).map(tick => {
    x = px(axis.x(tick.value))
    text = label(tick.value, tick.places)
    number = line(text, x, bottom + 19.0, fitted_size(text, 14.0, 66.0), "quiet middle")
    part: Html = "<path class='grid' d='M{x} {top}V{bottom}'/>{number}"
    part
  })

  Html.join(parts)
}
