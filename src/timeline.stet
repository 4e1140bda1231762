// When everything happens. Times are in milliseconds from the start of the animation.

const introduction = 4500.0
const slow_shuffles = 3
const slow_length = 4000.0

// No frame is shorter, so the upper card changes at most four times a second.
const min_frame_length = 250

pub data Span { start: Int, length: Int }

pub fn Span.end(self) -> Int { @start + @length }

pub fn Span.between(start: Int, end: Int) -> Span { Span { start, length: end - start } }

// A shuffle that the upper card acts out. It's in view for `shown`, and moving for `motion`.
pub data Frame { shuffle: Size, shown: Span, motion: Span }

// `is_followed` means that it's slow enough for the eye to follow it from the upper card.
pub data Drop { fall: Span, is_followed: Bool }

pub data Timeline {
  frames: List<Frame>,
  drops: List<Drop>,  // One for each shuffle.
  shuffling: Span,    // From the first shuffle until the pile has settled.
  hurry: Int,         // When the slow shuffles end.
  homecoming: Span,   // The measurements go back to their real groups.
  marking: Span,      // The real difference is marked on the pile.
  counting: Span,     // The extreme dots light up.
}

// Each of the first shuffles takes a fraction of the time of the one before. After that the pile
// grows exponentially, so ten times the shuffles only take a few seconds more.
fn length_of(shuffle: Size) -> F64 {
  speedups = max(shuffle + 1 - slow_shuffles, 0)
  max(slow_length * 0.7.pow(F64(speedups)), 1800.0 / F64(shuffle + 1))
}

fn whole(time: F64) -> Int {
  time.round().to_int() else panic("the animation lasts about a minute")
}

// Returns when each shuffle starts, and then when the last one ends.
fn shuffle_starts(shuffles: Size) -> List<Int> {
  var time = introduction
  var starts: List<Int> = [whole(time)]
  for shuffle in 0..shuffles {
    time += length_of(shuffle)
    starts.push(whole(time))
  }

  starts
}

// Picks the slow shuffles, the last, and as many between as leave `gap` from each to the next.
fn shuffles_to_show(starts: [Int], gap: Int) -> List<Size> {
  last = starts.size - 2
  var shown = List<Size>()
  for shuffle in 0..=last {
    if shuffle >= slow_shuffles and shuffle < last {
      since_previous = starts[shuffle] - starts[shown[shown.size - 1]]
      if since_previous < gap or starts[last] - starts[shuffle] < min_frame_length { continue }
    }

    shown.push(shuffle)
  }

  shown
}

// A dot sets off once the centers have slid into place.
fn drop_during(shuffle: Span, is_shown: Bool) -> Drop {
  wait = shuffle.length * 65 / 100
  Drop {
    fall: Span { start: shuffle.start + wait, length: max(shuffle.length - wait, 500) },
    is_followed: is_shown and shuffle.length >= 600,
  }
}

pub fn Timeline.of(shuffles: Size, measurements: Size, extremes: Size) -> Timeline {
  require shuffles >= 1

  starts = shuffle_starts(shuffles)

  // Each frame draws every measurement, so a large study gets fewer of them.
  shown = shuffles_to_show(starts, max(min_frame_length, 2 * measurements))
  drops = List.filled_by(shuffles, at => {
    drop_during(Span.between(starts[at], starts[at + 1]), shown.has(at))
  })

  shuffling = Span.between(starts[0], drops[shuffles - 1].fall.end() + 900)

  var frames = List<Frame>()
  for at, shuffle in shown {
    start = starts[shuffle]
    end = if shown.get(at + 1) is some(next) { starts[next] } else { shuffling.end() }
    motion = Span { start, length: max(starts[shuffle + 1] - start, min_frame_length) }
    frames.push(Frame { shuffle, shown: Span.between(start, end), motion })
  }

  homecoming = Span { start: shuffling.end(), length: 3000 }
  marking = Span { start: homecoming.end() - 600, length: 2400 }
  counting = Span { start: marking.end(), length: min(450 * extremes, 3600) }
  hurry = if shuffles > slow_shuffles { starts[slow_shuffles] } else { shuffling.end() }
  Timeline { frames, drops, shuffling, hurry, homecoming, marking, counting }
}

// Splits the counting into moments that are slow enough to read. Each comes with the number of dots
// that are lit by then.
pub fn Timeline.counting_steps(self, extremes: Size) -> List<(Span, Size)> {
  steps = min(extremes, 24)
  List.filled_by(steps, step => {
    start = @counting.start + @counting.length * step / steps
    end = @counting.start + @counting.length * (step + 1) / steps
    (Span.between(start, end), Size(extremes * (step + 1) / steps))
  })
}
