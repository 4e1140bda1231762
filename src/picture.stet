// The whole SVG.
import markup
import ./deals
import ./drawing { height, width }
import ./lanes { Lanes }
import ./lanes_view { Scene }
import ./pile_view
import ./trial { Trial }
import ./wording { Notation }

const style: Html = embed "style.html"

fn caption(headline: Str, detail: Str) -> Html {
  Html.join([
    drawing.line(headline, 600.0, 470.0, 23.0, "bold middle"),
    drawing.line(detail, 600.0, 495.0, 16.0, "quiet middle"),
  ])
}

fn conclusion(trial: Trial, notation: Notation) -> Html {
  caption(
    "{wording.tally(trial)}. {wording.verdict(trial)}",
    "The red dots are the shuffles with a difference of {wording.criterion(trial, notation)}.",
  )
}

pub fn draw(trial: Trial, notation: Notation, title: Str) -> Text {
  real_deal = deals.real_deal(trial.study.design)
  lanes = Lanes.of(trial.study, [real_deal])
  parts = [
    drawing.line(title, 600.0, 50.0, 32.0, "bold middle"),
    drawing.line(wording.method(trial), 600.0, 78.0, 16.0, "quiet middle"),
    lanes_view.backdrop(trial, lanes),
    lanes_view.draw(trial, lanes, Scene.of(trial, lanes, notation, real_deal)),
    pile_view.draw(trial, notation),
    conclusion(trial, notation),
  ]
  svg: Html = """
    <svg xmlns="http://www.w3.org/2000/svg" viewBox="0 0 {width} {height}" role="img">
    <title>{title}</title>
    <desc>{wording.summary(trial, notation)}</desc>
    {style}<rect class="paper" width="{width}" height="{height}"/>
    {Html.join(parts)}</svg>

    """
  svg.xml()
}
