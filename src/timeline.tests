test "frames follow each other with no gap, from the first shuffle to the last" {
  shuffles = each(1, 2, 3, 4, 6, 12, 20, 70, 2000)
  timeline = Timeline.of(shuffles, each(2, 30, 100_000), 1)
  var time = timeline.shuffling.start
  for frame in timeline.frames {
    expect frame.shown.start == time
    expect min_frame_length <= frame.motion.length <= frame.shown.length
    time = frame.shown.end()
  }

  expect time == timeline.homecoming.start
  expect timeline.frames.first_items(3).map(frame => frame.shuffle)
    == List.filled_by(min(shuffles, 3), at => Size(at))
  expect timeline.frames.last()?.shuffle == shuffles - 1
}

test "dots land in order, and all before the real difference is marked" {
  shuffles = each(1, 6, 20, 5000)
  timeline = Timeline.of(shuffles, 20, 1)
  landings = timeline.drops.map(drop => drop.fall.end())
  expect landings.size == shuffles and landings.is_sorted()
  expect landings.all(landing => landing < timeline.marking.start)
}

test "it starts slowly and only speeds up" {
  expect length_of(0) == 4000.0 and length_of(2) == 4000.0 and length_of(1999) < 1.0
  for shuffle in 0..2000 { expect length_of(shuffle + 1) <= length_of(shuffle) }
}

expect Timeline.of(100_000, 20, 5000).counting.end() < 60_000

test "the count rises to the number of extreme dots" (extremes: u8) {
  counts = Timeline.of(255, 20, extremes).counting_steps(extremes).map(step => step.1)
  expect counts.is_sorted() and (counts.last() else 0) == extremes
}

expect Timeline.of(2000, 2000, 1).frames.size < Timeline.of(2000, 20, 1).frames.size / 2
