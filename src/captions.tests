// These tests read the words in the finished SVG.
import ./helpers { trial_of }
import ./trial { Tail }
import ./viewer { Element, view }

// The lines between the two cards.
fn is_caption(group: Element) -> Bool {
  group.children.size == 2 and group.children.all(it => it.tag.name == "text")
}

test "one caption is in view at a time, and the last one stays" {
  svg = view(trial_of("1 4 6 9", "2 3 5 8", limit: each(1, 3, 4, 70)))
  var time = 0.0
  for caption in svg.all("brief").filter(it => is_caption(it)) {
    expect caption.variable("--at") == time
    time += caption.variable("--for")
  }

  expect svg.all("later").filter(it => is_caption(it)).map(it => it.variable("--at")) == [time]
}

test "the words describe the shuffles that were made, and the rule that they were counted by" {
  (is_paired, tail) = (each(true, false), each(Tail.all))
  svg = view(trial_of("1 4 6 9", "2 3 5 8", is_paired: is_paired, tail: tail))
  captions = svg.children.filter(it => is_caption(it))
  expect captions[..2].all(caption => caption.text.contains("pair") == is_paired)
  expect captions[captions.size - 1].children[1].text == wording.criterion(tail)

  method = "All {if is_paired { 16 } else { 70 }} possible arrangements, once each"
  expect svg.children.any(it => it.text == method)
}
