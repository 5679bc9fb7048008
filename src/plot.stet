// Draws an analysis as SVG.
import markup
import ./analysis { Analysis }
import ./cuts { Outcome }
import ./frame as frames { Frame, Pixel }
import ./glyphs
import ./legend
import ./mesh { Mesh }
import ./numbering { Number }
import ./plane { Rect }
import ./region { Region }
import ./report
import ./shading
import ./survey { Test }

pub data Labels { title: Text, speed: Text, power: Text }

const width = 1000
const height = 690

pub fn svg(analysis: Analysis, labels: Labels) -> Text {
  frame = Frame.around(shown_ranges(analysis))
  star_place = analysis.verdict.recommendation().map(chosen => frame.place(chosen.setting))
  star: Html = if star_place is some(place) { glyphs.placed(place, glyphs.star()) } else { "" }
  numbers = numbering.arrange(analysis, star_place, frame).map(number => number_mark(number))

  picture: Html = """
    <svg xmlns="http://www.w3.org/2000/svg" width="{width}" height="{height}" viewBox="0 0 {width} {height}" font-family="Helvetica, Arial, sans-serif" font-size="13" fill="#222">
    <title>{labels.title}</title>
    <rect width="{width}" height="{height}" fill="#fff"/>
    <text x="{frames.left}" y="40" font-size="22" font-weight="bold">{labels.title}</text>
    <text x="{frames.left}" y="65" font-size="15">{report.headline(analysis.verdict)}</text>
    {frame.draw(labels.speed, labels.power)}
    {shades(analysis.mesh, frame)}
    {dependable_region(analysis.region, frame)}
    {edges(analysis.mesh, frame)}
    {boxes(analysis, frame)}
    {test_marks(analysis.mesh.tests, frame)}
    {numbers}
    {star}
    {legend.draw(analysis)}
    </svg>

    """
  picture.xml()
}

// The tested ranges, and as far beyond them as a trial's cuts go.
fn shown_ranges(analysis: Analysis) -> Rect {
  tested = analysis.mesh.bounds
  trial = analysis.plan.trial() else return tested
  Rect.around(trial.cuts + [tested.low, tested.high])
}

fn path(pixels: [Pixel]) -> Text { "M" + pixels.map(pixel => pixel.text()).join("L") }

// Each outcome is a single path, so that no seams show between its triangles.
fn shades(mesh: Mesh, frame: Frame) -> List<Html> {
  var layers = List<Html>()
  for outcome in Outcome.all {
    parts = mesh.triangles.map(triangle => shading.part(triangle, outcome, frame))
    outline = parts.filter(part => not part.is_empty()).map(part => path(part) + "Z").join("")
    if outline.is_empty() { continue }
    layers.push(
      "<path class='region {outcome.name}' d='{outline}' fill='{glyphs.style(outcome).tint}'/>\n"
    )
  }

  layers
}

fn dependable_region(region: Region, frame: Frame) -> Html {
  if region.triangles.is_empty() { return "" }
  inside = region.triangles.map(corners => path(corners.map(corner => frame.place(corner))) + "Z")
  outline = region.outline.map(ends => path(ends.map(end => frame.place(end))))
  """
    <path d="{inside.join("")}" fill="{glyphs.dependable_tint}"/>
    <path id="dependable" d="{outline.join("")}" fill="none" stroke="{glyphs.dependable_ink}" stroke-width="2.5" stroke-linecap="round"/>
    """
}

fn boxes(analysis: Analysis, frame: Frame) -> Html {
  chosen = analysis.verdict.recommendation() else return ""
  margin_box: Html = "<g id='margin-box'>{glyphs.dashed_box(box_path(chosen.box(), frame))}</g>"
  trial = analysis.plan.trial() else return margin_box
  """
    {margin_box}
    <g id='trial-box'>{glyphs.hollow_box(box_path(trial.box, frame))}</g>
    """
}

fn box_path(box: Rect, frame: Frame) -> Text {
  path(box.corners().map(corner => frame.place(corner)))
}

fn edges(mesh: Mesh, frame: Frame) -> Html {
  lines = mesh.edges.map(((a, b)) => path([frame.place(a.setting), frame.place(b.setting)]))
  "<path d='{lines.join("")}' fill='none' stroke='#000' stroke-opacity='0.09'/>"
}

fn test_marks(tests: [Test], frame: Frame) -> List<Html> {
  // Past a few hundred tests, the marks shrink so that they don't hide the shading.
  size = min(1.0, (300.0 / F64(tests.size)).sqrt()).to_fixed(3)
  var marks = List<Html>()
  for test in tests {
    place = frame.place(test.setting).text()
    tip = "{report.setting_text(test.setting)}: {test.outcome.name}"
    ring: Html = if test.is_erratic { glyphs.erratic_ring() } else { "" }
    marks.push("""
      <g class="test" transform="translate({place}) scale({size})"><title>{tip}</title>{ring}{glyphs.mark(test.outcome)}</g>

      """)
  }

  marks
}

// A number that stands off from its setting is tied to it by a line.
fn number_mark(number: Number) -> Html {
  badge = glyphs.badge(number.value)
  end = number.offset?.text() else return glyphs.placed(number.place, badge)
  symbol: Html = "<path d='M0 0L{end}' stroke='{glyphs.suggestion_ink}'/><g transform='translate({end})'>{badge}</g>"
  glyphs.placed(number.place, symbol)
}
