// Pieces that all parts of the picture use.
import markup
import ./axis { Axis }
import ./fraction { Fraction }
import ./lettering
import ./timeline { Span }

pub const width = 1200.0
pub const height = 900.0
pub const center_x = width / 2.0
pub const card_width = width - 48.0
pub const tick_spacing = 70

// A long text shrinks until it's about this wide, by lettering's estimate.
const line_text_width = 1080.0
const pill_text_width = 300.0
const tick_text_width = 66.0

// Rounds a length, to keep the file small.
pub fn px(length: F64) -> F64 { (length * 100.0).round() / 100.0 }

// Shows `content` only during `span`. A viewer that doesn't animate never shows it.
pub fn during(span: Span, content: Html) -> Html {
  "<g class='brief' visibility='hidden' style='--at:{span.start}ms;--for:{span.length}ms'>\n{content}</g>\n"
}

// Shows `content` from `start` on.
pub fn from(start: Int, content: Html) -> Html {
  "<g class='later' style='--at:{start}ms'>\n{content}</g>\n"
}

// Every label ends up here. Its size already suits the layout, and only shrinks further if its
// characters could make it wider than `room`.
fn bounded_text(text: Str, x: F64, y: F64, size: F64, class: Str, room: F64) -> Html {
  safe_size = min(size, lettering.largest_safe_size(text, room))
  "<text class='{class}' x='{px(x)}' y='{px(y)}' font-size='{safe_size}'>{text}</text>\n"
}

// A line of text that shrinks to fit across a card, and is never wider than `room`.
pub fn line(text: Str, x: F64, y: F64, size: F64, class: Str, room: F64 = card_width) -> Html {
  bounded_text(text, x, y, lettering.size_to_suit(text, size, line_text_width), class, room)
}

pub fn card(top: F64, bottom: F64) -> Html {
  "<rect class='card' x='24' y='{top}' width='{card_width}' height='{bottom - top}' rx='14'/>\n"
}

fn pill_text_size(text: Str) -> F64 { lettering.size_to_suit(text, 14.0, pill_text_width) }

pub fn pill_width(text: Str) -> F64 { lettering.estimated_width(text, pill_text_size(text)) + 18.0 }

// Returns the center nearest to `x` that keeps a pill on the card.
pub fn pill_middle(text: Str, x: F64) -> F64 {
  half = pill_width(text) / 2.0
  x.clamp(32.0 + half, width - 32.0 - half)
}

// White text in a rounded box.
pub fn pill(text: Str, middle: F64, y: F64, class: Str) -> Html {
  size = pill_text_size(text)
  half = pill_width(text) / 2.0
  label = bounded_text(text, middle, y + 0.35 * size, size, "white bold middle", 2.0 * half)
  "<rect class='{class}' x='{px(middle - half)}' y='{y - 11.0}' width='{px(2.0 * half)}' height='22' rx='11'/>{label}"
}

// Grid lines from `top` to `bottom`, each with its number below.
pub fn grid(axis: Axis, top: F64, bottom: F64, label: fn(Fraction, Size) -> Text) -> Html {
  parts = axis.ticks(tick_spacing, 50).map(tick => {
    x = px(axis.x(tick.value))
    text = label(tick.value, tick.places)
    size = lettering.size_to_suit(text, 14.0, tick_text_width)
    number = bounded_text(text, x, bottom + 19.0, size, "quiet middle", card_width)
    part: Html = "<path class='grid' d='M{x} {top}V{bottom}'/>{number}"
    part
  })

  Html.join(parts)
}
