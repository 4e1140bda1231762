// Reads a finished SVG as a class would. Positions are judged by the numbers that are printed along
// each card, and not by the code that laid them out.
import html { Tag }
import ./notation { Notation }
import ./picture
import ./trial { Trial }

pub fn svg_of(trial: Trial, unit: Str = "s") -> Text {
  picture.draw(trial, Notation.of(trial, unit), "Title")
}

// Returns the numbers in a text such as "M10 20V30" or "difference −0.5 s".
pub fn numbers_in(text: Str) -> List<F64> {
  text.replace("−", "-").split_in(separators).filter_map(part => part.to_float())
}

const separators = ascii_set(" ()MLHV")

// Lengths are written to a hundredth of a pixel, and a few of those roundings can add up.
pub fn is_near(drawn: F64, expected: F64) -> Bool { (drawn - expected).abs() < 0.03 }

// Whether the first number in `text` is `value`, rounded to as many places as it's written with.
pub fn reads_as(text: Str, value: F64) -> Bool {
  written = text.words().first_where(word => numbers_in(word).size == 1) else return false
  places = (written.cut('.').1 else "").size
  (numbers_in(written)[0] - value).abs() < 0.5001 / 10.0.powi(places)
}

// `text` is all the text inside the element.
pub data Element { tag: Tag, text: Text = "", children: List<Element> = [] }

pub fn view(trial: Trial, unit: Str = "s") -> Element { parse(svg_of(trial, unit)) }

// Reads one element, with all that's inside it.
pub fn parse(markup: Str) -> Element {
  var open = List<Element>()
  for token in html.tokens(markup) {
    match token {
      :start(tag) => {
        open.push(Element { tag })
        if not tag.is_self_closing { continue }
      }
      :text(text) => {
        open[open.size - 1].text.add(text.trim())
        continue
      }
      :comment(_) => continue
      :end(name) => expect open[open.size - 1].tag.name == name
    }

    closed = open.pop() else panic("only what's open is closed")
    edit parent = open.last() else return closed
    parent.text.add(closed.text)
    parent.children.push(closed)
  }

  panic("the element is closed")
}

pub fn Element.has_class(self, class: Str) -> Bool {
  (@tag.get("class") else "").words().has(class)
}

// Returns the elements inside this one that have all of these classes, in the order they're drawn.
pub fn Element.all(self, classes: Str) -> List<Element> {
  var found = List<Element>()
  for child in @children {
    if classes.words().all(class => child.has_class(class)) { found.push(child) }
    found.append(child.all(classes))
  }

  found
}

pub fn Element.only(self, classes: Str) -> Element {
  [found] = @all(classes) else panic("one element is of class {classes}")
  found
}

// Whether this is, or holds, a line of text that reads just so.
pub fn Element.shows(self, text: Str) -> Bool {
  (@tag.name == "text" and @text == text) or @children.any(child => child.shows(text))
}

pub fn Element.number(self, attribute: Str) -> F64 {
  @tag.get(attribute)?.to_float() else panic("{attribute} is a number")
}

// Returns the number that the element's style gives a variable, without its unit.
pub fn Element.find_variable(self, name: Str) -> F64? {
  setting =
    try (try @tag.get("style")).split(';').first_where(it => it.trim().starts_with("{name}:"))
  setting.trim()[name.size + 1..].trim_suffix("ms").trim_suffix("px").to_float()
}

pub fn Element.variable(self, name: Str) -> F64 { @find_variable(name) else panic("{name} is set") }

pub fn Element.path(self) -> List<F64> { numbers_in(@tag.get("d") else panic("it's a path")) }

// The center of a rectangle.
pub fn Element.center(self) -> (F64, F64) {
  (@number("x") + @number("width") / 2.0, @number("y") + @number("height") / 2.0)
}

pub fn Element.spans_y(self, y: F64) -> Bool { 0.0 <= y - @number("y") <= @number("height") }

pub fn Element.upper_card(self) -> Element { @all("card")[0] }

pub fn Element.lower_card(self) -> Element { @all("card")[1] }

// `step` is how much the numbers go up from one tick to the next.
pub data Ruler { zero: F64, scale: F64, step: F64 }

pub fn Ruler.x(self, value: F64) -> F64 { @zero + @scale * value }

// Reads the number line of a card from its grid lines and their labels.
fn Element.ruler(self, card: Element) -> Ruler {
  var ticks = List<(F64, F64)>()
  for at, line in @children {
    if not line.has_class("grid") or not card.spans_y(line.path()[1]) { continue }
    label = @children[at + 1]
    expect label.number("x") == line.path()[0]
    ticks.push((numbers_in(label.text)[0], line.path()[0]))
  }

  ((low, left), (high, right)) = (ticks[0], ticks[ticks.size - 1])
  scale = (right - left) / (high - low)
  ruler = Ruler { zero: left - scale * low, scale, step: ticks[1].0 - low }
  expect scale > 0.0 and ticks.all(((value, x)) => is_near(x, ruler.x(value)))
  ruler
}

pub fn Element.upper_ruler(self) -> Ruler { @ruler(@upper_card()) }

pub fn Element.lower_ruler(self) -> Ruler { @ruler(@lower_card()) }
