// Draws an analysis as SVG.
import markup
import ./analysis { Analysis }
import ./cuts { Outcome }
import ./frame as frames { Frame, Pixel }
import ./glyphs
import ./legend
import ./mesh { Mesh }
import ./numbering
import ./plane { Rect, Setting }
import ./recommend { Recommendation }
import ./region { Region }
import ./report
import ./shading
import ./suggest { Suggestion }
import ./survey { Test }
import ./trial { Trial }

pub data Labels { title: Text, speed: Text, power: Text }

const width = 1000
const height = 690

pub fn svg(analysis: Analysis, labels: Labels) -> Text {
  trial = analysis.plan.trial()
  frame = Frame.around(shown_ranges(analysis))
  chosen = analysis.verdict.recommendation()
  box: Html = if chosen is some(found) { margin_box(found, frame) } else { "" }
  star_place = chosen.map(found => frame.place(found.setting))
  pointer: Html = if star_place is some(place) { glyphs.placed(place, glyphs.star()) } else { "" }

  planned_box: Html = if trial is some(found) { trial_box(found, frame) } else { "" }
  numbers = if trial is some(found) and star_place is some(place) {
    trial_marks(found, place, frame)
  } else {
    suggestion_marks(analysis.suggestions, star_place, frame)
  }

  picture: Html = """
    <svg xmlns="http://www.w3.org/2000/svg" width="{width}" height="{height}" viewBox="0 0 {width} {height}" font-family="Helvetica, Arial, sans-serif" font-size="13" fill="#222">
    <title>{labels.title}</title>
    <rect width="{width}" height="{height}" fill="#fff"/>
    <text x="{frames.left}" y="40" font-size="22" font-weight="bold">{labels.title}</text>
    <text x="{frames.left}" y="65" font-size="15">{report.headline(analysis.verdict)}</text>
    {frame.draw(labels.speed, labels.power)}
    {shades(analysis.mesh, frame)}
    {dependable_region(analysis.region, frame)}
    {edges(analysis.mesh, frame)}
    {box}{planned_box}
    {test_marks(analysis.mesh.tests, frame)}
    {numbers}
    {pointer}
    {legend.draw(analysis)}
    </svg>

    """
  picture.xml()
}

// The tested ranges, and as far beyond them as a trial's cuts go.
fn shown_ranges(analysis: Analysis) -> Rect {
  tested = analysis.mesh.bounds
  trial = analysis.plan.trial() else return tested
  Rect.around(trial.cuts + [tested.low, tested.high])
}

fn path(pixels: [Pixel]) -> Text { "M" + pixels.map(pixel => pixel.text()).join("L") }

// Each outcome is a single path, so that no seams show between its triangles.
fn shades(mesh: Mesh, frame: Frame) -> List<Html> {
  var layers = List<Html>()
  for outcome in Outcome.all {
    parts = mesh.triangles.map(triangle => shading.part(triangle, outcome, frame))
    outline = parts.filter(part => not part.is_empty()).map(part => path(part) + "Z").join("")
    if outline.is_empty() { continue }
    layers.push(
      "<path class='region {outcome.name}' d='{outline}' fill='{glyphs.style(outcome).tint}'/>\n"
    )
  }

  layers
}

fn dependable_region(region: Region, frame: Frame) -> Html {
  if region.triangles.is_empty() { return "" }
  inside = region.triangles.map(corners => path(corners.map(corner => frame.place(corner))) + "Z")
  outline = region.outline.map(ends => path(ends.map(end => frame.place(end))))
  """
    <path d="{inside.join("")}" fill="{glyphs.dependable_tint}"/>
    <path id="dependable" d="{outline.join("")}" fill="none" stroke="{glyphs.dependable_ink}" stroke-width="2.5" stroke-linecap="round"/>
    """
}

fn margin_box(chosen: Recommendation, frame: Frame) -> Html {
  outline = path(chosen.box().corners().map(corner => frame.place(corner)))
  "<g id='margin-box'>{glyphs.dashed_box(outline)}</g>"
}

// It starts a line of its own, so that a plot with no trial has no blank one.
fn trial_box(trial: Trial, frame: Frame) -> Html {
  outline = path(trial.box.corners().map(corner => frame.place(corner)))
  "\n<g id='trial-box'>{glyphs.hollow_box(outline)}</g>"
}

fn edges(mesh: Mesh, frame: Frame) -> Html {
  lines = mesh.edges.map(((a, b)) => path([frame.place(a.setting), frame.place(b.setting)]))
  "<path d='{lines.join("")}' fill='none' stroke='#000' stroke-opacity='0.09'/>"
}

fn test_marks(tests: [Test], frame: Frame) -> List<Html> {
  // Past a few hundred tests, the marks shrink so that they don't hide the shading.
  size = min(1.0, (300.0 / F64(tests.size)).sqrt()).to_fixed(3)
  var marks = List<Html>()
  for test in tests {
    place = frame.place(test.setting).text()
    tip = "{report.setting_text(test.setting)}: {test.outcome.name}"
    ring: Html = if test.is_erratic { glyphs.erratic_ring() } else { "" }
    marks.push("""
      <g class="test" transform="translate({place}) scale({size})"><title>{tip}</title>{ring}{glyphs.mark(test.outcome)}</g>

      """)
  }

  marks
}

fn suggestion_marks(suggestions: [Suggestion], star_place: Pixel?, frame: Frame) -> List<Html> {
  places = suggestions.map(next => frame.place(next.setting))
  offsets = numbering.offsets(places, star_place)

  // The longest lines are drawn first, so that they run under the nearer numbers.
  var order = List.filled_by(places.size, index => index)
  order.sort_by(index => if offsets[index] is some(end) { -end.x.hypot(end.y) } else { 0.0 })
  order.map(index => number_mark(index + 1, places[index], offsets[index]))
}

fn trial_marks(trial: Trial, star_place: Pixel, frame: Frame) -> List<Html> {
  var marks = List<Html>(), gap = 0.0
  while is_crowded(trial, gap, star_place, frame) { gap += 16.0 }
  for index, cut in trial.cuts {
    offset = if gap == 0.0 { none } else { outward(trial.box, cut, gap) }
    marks.push(number_mark(index + 1, frame.place(cut), offset))
  }

  marks
}

// A number that stands off from its setting is tied to it by a line.
fn number_mark(number: Int, place: Pixel, offset: Pixel?) -> Html {
  end = offset?.text() else return glyphs.placed(place, glyphs.badge(number))
  symbol: Html = "<path d='M0 0L{end}' stroke='{glyphs.suggestion_ink}'/><g transform='translate({end})'>{glyphs.badge(number)}</g>"
  glyphs.placed(place, symbol)
}

// Whether the numbers, this far out from their corners, would hide each other or the box, or lie
// under the star.
fn is_crowded(trial: Trial, gap: F64, star_place: Pixel, frame: Frame) -> Bool {
  (low, high) = (frame.place(trial.box.low), frame.place(trial.box.high))
  min(high.x - low.x, low.y - high.y) + 2.0 * gap < 28.0 or trial.cuts.any(cut => {
    frame.place(cut).plus(outward(trial.box, cut, gap)).distance(star_place) < numbering.disc
  })
}

fn outward(box: Rect, corner: Setting, gap: F64) -> Pixel {
  Pixel {
    x: if corner.speed == box.low.speed { -gap } else { gap },
    y: if corner.power == box.low.power { gap } else { -gap },
  }
}
