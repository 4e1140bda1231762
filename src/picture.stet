// The whole SVG.
import markup
import ./captions
import ./deals
import ./drawing { center_x, height, width }
import ./lanes { Lanes, middle }
import ./lanes_view { Scene }
import ./notation { Notation }
import ./pile { Point }
import ./pile_view { Sources }
import ./timeline { Span, Timeline }
import ./trial { Trial }
import ./wording

const style: Html = embed "style.html"

// The real groups, then each frame's shuffle, and then the real groups again.
fn performance(
  trial: Trial,
  lanes: Lanes,
  timeline: Timeline,
  real: Scene,
  scenes: [Scene],
) -> Html {
  opening = Span.between(0, timeline.shuffling.start)
  var parts = List<Html>()
  parts.push(drawing.during(opening, lanes_view.draw(trial, lanes, real, real, opening)))
  for at, frame in timeline.frames {
    before = if at == 0 { real } else { scenes[at - 1] }
    parts.push(
      drawing.during(frame.shown, lanes_view.draw(trial, lanes, before, scenes[at], frame.motion))
    )
  }

  closing = lanes_view.draw(trial, lanes, scenes[scenes.size - 1], real, timeline.homecoming)
  parts.push(drawing.from(timeline.homecoming.start, closing))
  Html.join(parts)
}

pub fn draw(trial: Trial, notation: Notation, title: Str) -> Text {
  timeline = Timeline.of(trial.shuffles.size, trial.study.values.size, trial.extreme_count())
  real_deal = deals.real_deal(trial.study.design)
  shown_deals = timeline.frames.map(frame => trial.shuffles[frame.shuffle].deal)
  lanes = Lanes.of(trial.study, shown_deals + [real_deal])
  real = Scene.of(trial, lanes, notation, real_deal)
  scenes = shown_deals.map(deal => Scene.of(trial, lanes, notation, deal))
  var sources = Sources { gaps: Map(), real_label: Point { x: real.gap.label_x(), y: middle } }
  for at, frame in timeline.frames { sources.gaps[frame.shuffle] = scenes[at].gap_center() }

  parts = [
    drawing.line(title, center_x, 50.0, 32.0, "bold middle"),
    drawing.line(wording.method(trial), center_x, 78.0, 16.0, "quiet middle"),
    lanes_view.backdrop(trial, lanes),
    performance(trial, lanes, timeline, real, scenes),
    captions.draw(trial, timeline),
    pile_view.draw(trial, notation, timeline, sources),
  ]
  svg: Html = """
    <svg xmlns="http://www.w3.org/2000/svg" viewBox="0 0 {width} {height}" role="img">
    <title>{title}</title>
    <desc>{wording.summary(trial, notation)}</desc>
    {style}<rect class="paper" width="{width}" height="{height}"/>
    {Html.join(parts)}</svg>

    """
  svg.xml()
}
