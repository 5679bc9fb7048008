// Draws the legend, to the right of the plotting area.
import markup
import ./analysis { Analysis }
import ./cuts { Outcome }
import ./frame as frames { Pixel }
import ./glyphs {
  badge, dashed_box, dependable_ink, dependable_tint, erratic_ring, hollow_box, mark, placed, star,
  style,
}
import ./report
import ./trial { Trial }

// A row of the legend. Only a heading has no symbol.
data Entry { symbol: Html?, text: Text }

// The legend has room for this many suggestions. The plot and the report have them all.
const max_listed = 8

pub fn draw(analysis: Analysis) -> List<Html> {
  var rows = List<Html>(), y = frames.top - 6
  for entry in all_entries(analysis) {
    row: Html = if entry.symbol is some(symbol) {
      "{symbol}<text x='24' y='4'>{entry.text}</text>"
    } else {
      y += 14
      "<text x='-14' y='4' font-weight='bold'>{entry.text}</text>"
    }

    rows.push(placed(Pixel { x: F64(frames.right + 42), y: F64(y) }, row))
    y += 26
  }

  rows
}

fn all_entries(analysis: Analysis) -> List<Entry> {
  var entries: List<Entry> = [Entry { symbol: none, text: "Test cuts" }]
  for outcome in Outcome.all {
    swatch: Html = "<path d='M-14-10H14V10H-14Z' fill='{style(outcome).tint}'/>{mark(outcome)}"
    entries.push(Entry { symbol: swatch, text: outcome.name })
  }

  if analysis.mesh.tests.any(test => test.is_erratic) {
    entries.push(Entry { symbol: erratic_ring(), text: "passed and failed" })
  }

  if not analysis.region.triangles.is_empty() {
    swatch: Html = "<path d='M-13-9H13V9H-13Z' fill='{dependable_tint}' stroke='{dependable_ink}' stroke-width='2'/>"
    entries.push(Entry { symbol: none, text: "Process window" })
    entries.push(Entry { symbol: swatch, text: "dependable region" })
  }

  if analysis.verdict.recommendation() is not none {
    entries.push(Entry { symbol: star(), text: "recommended setting" })
    entries.push(Entry { symbol: dashed_box("M-13-9H13V9H-13"), text: "its margin box" })
  }

  if not analysis.suggestions.is_empty() { entries.push(Entry { symbol: none, text: "Test next" }) }
  for index, next in analysis.suggestions.first_items(max_listed) {
    entries.push(Entry { symbol: badge(index + 1), text: report.setting_text(next.setting) })
  }

  if analysis.plan is :found(trial) { entries.append(trial_entries(trial)) }
  entries
}

fn trial_entries(trial: Trial) -> List<Entry> {
  var entries: List<Entry> = [Entry { symbol: none, text: "Test next, to go faster" }]
  for index, cut in trial.cuts {
    entries.push(Entry { symbol: badge(index + 1), text: report.setting_text(cut) })
  }

  blank: Html = ""
  entries.push(Entry { symbol: hollow_box("M-13-9H13V9H-13"), text: "trial box, which would earn" })
  entries.push(Entry { symbol: blank, text: report.setting_text(trial.earns) })
  entries
}
