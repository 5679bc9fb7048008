// Draws an analysis as SVG.
import markup
import ./analysis { Analysis }
import ./cuts { Outcome }
import ./frame as frames { Frame, Pixel }
import ./mesh { Mesh }
import ./numbering
import ./plane { Rect, Setting }
import ./recommend { Recommendation }
import ./region { Region }
import ./report
import ./shading
import ./suggest { Suggestion }
import ./survey { Test }
import ./trial { Trial }

pub data Labels { title: Text, speed: Text, power: Text }

const width = 1000
const height = 690
const dependable_tint = "#9bd8b3"
const dependable_ink = "#0d5c39"
const suggestion_ink = "#6b2fa0"

// Each outcome has its own shape too, for readers who can't tell the colors apart.
data Style { ink: Str, tint: Str, shape: Str }

table style(outcome: Outcome) -> Style {
  :clean      => Style { ink: "#14794c", tint: "#d3eedd", shape: "M-5 0a5 5 0 1 0 10 0a5 5 0 1 0-10 0" }
  :burred     => Style { ink: "#b57500", tint: "#fbe9bb", shape: "M0-7L6.5 4.5H-6.5Z" }
  :burned     => Style { ink: "#c0362c", tint: "#f6cdc6", shape: "M0-7L7 0L0 7L-7 0Z" }
  :unfinished => Style { ink: "#3a5fa8", tint: "#d1dcf2", shape: "M-5-5H5V5H-5Z" }
}

pub fn svg(analysis: Analysis, labels: Labels) -> Text {
  trial = analysis.plan.trial()
  frame = Frame.around(shown_ranges(analysis))
  chosen = analysis.verdict.recommendation()
  box: Html = if chosen is some(found) { margin_box(found, frame) } else { "" }
  star_place = chosen.map(found => frame.place(found.setting))
  pointer: Html = if star_place is some(place) { placed(place, star()) } else { "" }

  planned_box: Html = if trial is some(found) { trial_box(found, frame) } else { "" }
  numbers = if trial is some(found) and star_place is some(place) {
    trial_marks(found, place, frame)
  } else {
    suggestion_marks(analysis.suggestions, star_place, frame)
  }

  picture: Html = """
    <svg xmlns="http://www.w3.org/2000/svg" width="{width}" height="{height}" viewBox="0 0 {width} {height}" font-family="Helvetica, Arial, sans-serif" font-size="13" fill="#222">
    <title>{labels.title}</title>
    <rect width="{width}" height="{height}" fill="#fff"/>
    <text x="{frames.left}" y="40" font-size="22" font-weight="bold">{labels.title}</text>
    <text x="{frames.left}" y="65" font-size="15">{report.headline(analysis.verdict)}</text>
    {frame.draw(labels.speed, labels.power)}
    {shades(analysis.mesh, frame)}
    {dependable_region(analysis.region, frame)}
    {edges(analysis.mesh, frame)}
    {box}{planned_box}
    {test_marks(analysis.mesh.tests, frame)}
    {numbers}
    {pointer}
    {legend(analysis)}
    </svg>

    """
  picture.xml()
}

// The tested ranges, and as far beyond them as a trial's cuts go.
fn shown_ranges(analysis: Analysis) -> Rect {
  tested = analysis.mesh.bounds
  trial = analysis.plan.trial() else return tested
  Rect.around(trial.cuts + [tested.low, tested.high])
}

fn path(pixels: [Pixel]) -> Text { "M" + pixels.map(pixel => pixel.text()).join("L") }

// Each outcome is a single path, so that no seams show between its triangles.
fn shades(mesh: Mesh, frame: Frame) -> List<Html> {
  var layers = List<Html>()
  for outcome in Outcome.all {
    parts = mesh.triangles.map(triangle => shading.part(triangle, outcome, frame))
    outline = parts.filter(part => not part.is_empty()).map(part => path(part) + "Z").join("")
    if outline.is_empty() { continue }
    layers.push(
      "<path class='region {outcome.name}' d='{outline}' fill='{style(outcome).tint}'/>\n"
    )
  }

  layers
}

fn dependable_region(region: Region, frame: Frame) -> Html {
  if region.triangles.is_empty() { return "" }
  inside = region.triangles.map(corners => path(corners.map(corner => frame.place(corner))) + "Z")
  outline = region.outline.map(ends => path(ends.map(end => frame.place(end))))
  """
    <path d="{inside.join("")}" fill="{dependable_tint}"/>
    <path id="dependable" d="{outline.join("")}" fill="none" stroke="{dependable_ink}" stroke-width="2.5" stroke-linecap="round"/>
    """
}

fn margin_box(chosen: Recommendation, frame: Frame) -> Html {
  outline = path(chosen.box().corners().map(corner => frame.place(corner)))
  "<g id='margin-box'>{dashed_box(outline)}</g>"
}

fn dashed_box(outline: Str) -> Html {
  "<path d='{outline}Z' fill='#5fbd8a' stroke='#111' stroke-width='1.5' stroke-dasharray='5 3'/>"
}

// It starts a line of its own, so that a plot with no trial has no blank one.
fn trial_box(trial: Trial, frame: Frame) -> Html {
  outline = path(trial.box.corners().map(corner => frame.place(corner)))
  "\n<g id='trial-box'>{hollow_box(outline)}</g>"
}

// A trial is no evidence, so its box has no fill. Nor has it the margin box's color or dashes.
fn hollow_box(outline: Str) -> Html {
  "<path d='{outline}Z' fill='none' stroke='{suggestion_ink}' stroke-width='2.5'/>"
}

fn edges(mesh: Mesh, frame: Frame) -> Html {
  lines = mesh.edges.map(((a, b)) => path([frame.place(a.setting), frame.place(b.setting)]))
  "<path d='{lines.join("")}' fill='none' stroke='#000' stroke-opacity='0.09'/>"
}

fn test_marks(tests: [Test], frame: Frame) -> List<Html> {
  // Past a few hundred tests, the marks shrink so that they don't hide the shading.
  size = min(1.0, (300.0 / F64(tests.size)).sqrt()).to_fixed(3)
  var marks = List<Html>()
  for test in tests {
    place = frame.place(test.setting).text()
    tip = "{report.setting_text(test.setting)}: {test.outcome.name}"
    ring: Html = if test.is_erratic { erratic_ring() } else { "" }
    marks.push("""
      <g class="test" transform="translate({place}) scale({size})"><title>{tip}</title>{ring}{mark(test.outcome)}</g>

      """)
  }

  marks
}

fn mark(outcome: Outcome) -> Html {
  "<path d='{style(outcome).shape}' fill='{style(outcome).ink}' stroke='#fff'/>"
}

fn erratic_ring() -> Html {
  "<circle r='10.5' fill='none' stroke='{style(:clean).ink}' stroke-width='2'/>"
}

fn suggestion_marks(suggestions: [Suggestion], star_place: Pixel?, frame: Frame) -> List<Html> {
  places = suggestions.map(next => frame.place(next.setting))
  offsets = numbering.offsets(places, star_place)

  // The longest lines are drawn first, so that they run under the nearer numbers.
  var order = List.filled_by(places.size, index => index)
  order.sort_by(index => if offsets[index] is some(end) { -end.x.hypot(end.y) } else { 0.0 })
  order.map(index => number_mark(index + 1, places[index], offsets[index]))
}

fn trial_marks(trial: Trial, star_place: Pixel, frame: Frame) -> List<Html> {
  var marks = List<Html>(), gap = 0.0
  while is_crowded(trial, gap, star_place, frame) { gap += 16.0 }
  for index, cut in trial.cuts {
    offset = if gap == 0.0 { none } else { outward(trial.box, cut, gap) }
    marks.push(number_mark(index + 1, frame.place(cut), offset))
  }

  marks
}

// A number that stands off from its setting is tied to it by a line.
fn number_mark(number: Int, place: Pixel, offset: Pixel?) -> Html {
  end = offset?.text() else return placed(place, badge(number))
  symbol: Html = "<path d='M0 0L{end}' stroke='{suggestion_ink}'/><g transform='translate({end})'>{badge(number)}</g>"
  placed(place, symbol)
}

// Whether the numbers, this far out from their corners, would hide each other or the box, or lie
// under the star.
fn is_crowded(trial: Trial, gap: F64, star_place: Pixel, frame: Frame) -> Bool {
  (low, high) = (frame.place(trial.box.low), frame.place(trial.box.high))
  min(high.x - low.x, low.y - high.y) + 2.0 * gap < 28.0 or trial.cuts.any(cut => {
    frame.place(cut).plus(outward(trial.box, cut, gap)).distance(star_place) < numbering.disc
  })
}

fn outward(box: Rect, corner: Setting, gap: F64) -> Pixel {
  Pixel {
    x: if corner.speed == box.low.speed { -gap } else { gap },
    y: if corner.power == box.low.power { gap } else { -gap },
  }
}

fn placed(place: Pixel, symbol: Html) -> Html {
  "<g transform='translate({place.text()})'>{symbol}</g>\n"
}

fn star() -> Html {
  "<path d='M0-11L2.9-4L10.5-3.4L4.7 1.5L6.5 8.9L0 4.9L-6.5 8.9L-4.7 1.5L-10.5-3.4L-2.9-4Z' fill='#111' stroke='#fff'/>"
}

fn badge(number: Int) -> Html {
  """
    <circle r="10" fill="#fff" stroke="{suggestion_ink}" stroke-width="2"/><text y="4" font-size="12" font-weight="bold" text-anchor="middle" fill="{suggestion_ink}">{number}</text>
    """
}

// A row of the legend. Only a heading has no symbol.
data Entry { symbol: Html?, text: Text }

// The legend has room for this many suggestions. The plot and the report have them all.
const max_listed = 8

fn legend_entries(analysis: Analysis) -> List<Entry> {
  var entries: List<Entry> = [Entry { symbol: none, text: "Test cuts" }]
  for outcome in Outcome.all {
    swatch: Html = "<path d='M-14-10H14V10H-14Z' fill='{style(outcome).tint}'/>{mark(outcome)}"
    entries.push(Entry { symbol: swatch, text: outcome.name })
  }

  if analysis.mesh.tests.any(test => test.is_erratic) {
    entries.push(Entry { symbol: erratic_ring(), text: "passed and failed" })
  }

  if not analysis.region.triangles.is_empty() {
    swatch: Html = "<path d='M-13-9H13V9H-13Z' fill='{dependable_tint}' stroke='{dependable_ink}' stroke-width='2'/>"
    entries.push(Entry { symbol: none, text: "Process window" })
    entries.push(Entry { symbol: swatch, text: "dependable region" })
  }

  if analysis.verdict.recommendation() is not none {
    entries.push(Entry { symbol: star(), text: "recommended setting" })
    entries.push(Entry { symbol: dashed_box("M-13-9H13V9H-13"), text: "its margin box" })
  }

  if not analysis.suggestions.is_empty() { entries.push(Entry { symbol: none, text: "Test next" }) }
  for index, next in analysis.suggestions.first_items(max_listed) {
    entries.push(Entry { symbol: badge(index + 1), text: report.setting_text(next.setting) })
  }

  if analysis.plan is :found(trial) { entries.append(trial_entries(trial)) }
  entries
}

fn trial_entries(trial: Trial) -> List<Entry> {
  var entries: List<Entry> = [Entry { symbol: none, text: "Test next, to go faster" }]
  for index, cut in trial.cuts {
    entries.push(Entry { symbol: badge(index + 1), text: report.setting_text(cut) })
  }

  blank: Html = ""
  entries.push(Entry { symbol: hollow_box("M-13-9H13V9H-13"), text: "trial box, which would earn" })
  entries.push(Entry { symbol: blank, text: report.setting_text(trial.earns) })
  entries
}

fn legend(analysis: Analysis) -> List<Html> {
  var rows = List<Html>(), y = frames.top - 6
  for entry in legend_entries(analysis) {
    row: Html = if entry.symbol is some(symbol) {
      "{symbol}<text x='24' y='4'>{entry.text}</text>"
    } else {
      y += 14
      "<text x='-14' y='4' font-weight='bold'>{entry.text}</text>"
    }

    rows.push(placed(Pixel { x: F64(frames.right + 42), y: F64(y) }, row))
    y += 26
  }

  rows
}
