// The two lines between the cards, which say what's going on.
import markup
import ./drawing { center_x }
import ./timeline { Span, Timeline }
import ./trial { Trial }
import ./wording

fn caption(headline: Str, detail: Str) -> Html {
  Html.join([
    drawing.line(headline, center_x, 471.0, 23.0, "bold middle"),
    drawing.line(detail, center_x, 496.0, 16.0, "quiet middle"),
  ])
}

fn opening(is_paired: Bool) -> Html {
  caption(
    "These are the real measurements. Could the difference be luck?",
    if is_paired {
      "If it's only luck, each pair could just as well have come out the other way around."
    } else {
      "If it's only luck, each measurement could just as well have been in the other group."
    },
  )
}

fn slow_shuffles(is_paired: Bool) -> Html {
  caption(
    if is_paired {
      "So let luck swap some of the pairs."
    } else {
      "So let luck deal them into new groups."
    },
    "Each shuffle makes a difference of its own, and drops one dot to record it.",
  )
}

pub fn draw(trial: Trial, timeline: Timeline) -> Html {
  is_paired = trial.study.design.is_paired
  (start, end) = (timeline.shuffling.start, timeline.shuffling.end())
  var parts = List<Html>()
  parts.push(drawing.during(Span.between(0, start), opening(is_paired)))
  parts.push(drawing.during(Span.between(start, timeline.hurry), slow_shuffles(is_paired)))
  parts.push(
    drawing.during(
      Span.between(timeline.hurry, end),
      caption("Again, and again…", "The pile shows the differences that luck alone can make."),
    )
  )
  parts.push(
    drawing.during(
      Span.between(end, timeline.counting.start),
      caption("Now back to the real groups.", "How often did luck do as much as this?"),
    )
  )

  rule = wording.criterion(trial.tail)
  for (span, count) in timeline.counting_steps(trial.extreme_count()) {
    parts.push(
      drawing.during(span, caption("Counting: {wording.count_so_far(trial, count)}", rule))
    )
  }

  conclusion = caption(wording.conclusion(trial), rule)
  parts.push(drawing.from(timeline.counting.end(), conclusion))
  Html.join(parts)
}
