// Draws an analysis as SVG.
import markup
import ./analysis { Analysis }
import ./cuts { Outcome }
import ./frame as frames { Frame, Pixel }
import ./mesh { Mesh }
import ./report
import ./shading
import ./survey { Test }

pub data Labels { title: Text, speed: Text, power: Text }

const width = 980
const height = 690

// Each outcome has its own shape too, for readers who can't tell the colors apart.
data Style { ink: Str, tint: Str, shape: Str }

table style(outcome: Outcome) -> Style {
  :clean      => Style { ink: "#14794c", tint: "#d3eedd", shape: "M-5 0a5 5 0 1 0 10 0a5 5 0 1 0-10 0" }
  :burred     => Style { ink: "#b57500", tint: "#fbe9bb", shape: "M0-7L6.5 4.5H-6.5Z" }
  :burned     => Style { ink: "#c0362c", tint: "#f6cdc6", shape: "M0-7L7 0L0 7L-7 0Z" }
  :unfinished => Style { ink: "#3a5fa8", tint: "#d1dcf2", shape: "M-5-5H5V5H-5Z" }
}

pub fn svg(analysis: Analysis, labels: Labels) -> Text {
  frame = Frame.around(analysis.mesh.bounds)
  picture: Html = """
    <svg xmlns="http://www.w3.org/2000/svg" width="{width}" height="{height}" viewBox="0 0 {width} {height}" font-family="Helvetica, Arial, sans-serif" font-size="13" fill="#222">
    <title>{labels.title}</title>
    <rect width="{width}" height="{height}" fill="#fff"/>
    <text x="{frames.left}" y="40" font-size="22" font-weight="bold">{labels.title}</text>
    {frame.draw(labels.speed, labels.power)}
    {shades(analysis.mesh, frame)}
    {edges(analysis.mesh, frame)}
    {test_marks(analysis.mesh.tests, frame)}
    </svg>

    """
  picture.xml()
}

fn path(pixels: [Pixel]) -> Text { "M" + pixels.map(pixel => pixel.text()).join("L") }

// Each outcome is a single path, so that no seams show between its triangles.
fn shades(mesh: Mesh, frame: Frame) -> List<Html> {
  var layers = List<Html>()
  for outcome in Outcome.all {
    parts = mesh.triangles.map(triangle => shading.part(triangle, outcome, frame))
    outline = parts.filter(part => not part.is_empty()).map(part => path(part) + "Z").join("")
    if outline.is_empty() { continue }
    layers.push(
      "<path class='region {outcome.name}' d='{outline}' fill='{style(outcome).tint}'/>\n"
    )
  }

  layers
}

fn edges(mesh: Mesh, frame: Frame) -> Html {
  lines = mesh.edges.map(((a, b)) => path([frame.place(a.setting), frame.place(b.setting)]))
  "<path d='{lines.join("")}' fill='none' stroke='#000' stroke-opacity='0.09'/>"
}

fn test_marks(tests: [Test], frame: Frame) -> List<Html> {
  // Past a few hundred tests, the marks shrink so that they don't hide the shading.
  size = min(1.0, (300.0 / F64(tests.size)).sqrt()).to_fixed(3)
  var marks = List<Html>()
  for test in tests {
    place = frame.place(test.setting).text()
    tip = "{report.setting_text(test.setting)}: {test.outcome.name}"
    ring: Html = if test.is_erratic { erratic_ring() } else { "" }
    marks.push("""
      <g class="test" transform="translate({place}) scale({size})"><title>{tip}</title>{ring}{mark(test.outcome)}</g>

      """)
  }

  marks
}

fn mark(outcome: Outcome) -> Html {
  "<path d='{style(outcome).shape}' fill='{style(outcome).ink}' stroke='#fff'/>"
}

fn erratic_ring() -> Html {
  "<circle r='10.5' fill='none' stroke='{style(:clean).ink}' stroke-width='2'/>"
}
