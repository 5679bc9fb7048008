import ./analysis as analyses { Request }
import ./cuts { Cut }
import ./plane { Margin }
import ./samples { cut_at, grid }

const labels = Labels { title: "Steel", speed: "Speed", power: "Power" }

fn plot_of(log: [Cut], request: Request = Request { margin: none }) -> Text {
  svg(analyses.analyze(log, request), labels)
}

test "each setting has one mark, and each outcome that occurs has a region" {
  picture = plot_of(grid(["ncc", "ccu"]) + [cut_at(0, 0, :burned)])
  expect picture.count(`class="test"`) == 6
  expect picture.contains("<title>speed 0, power 0: burned</title><circle")
  expect Outcome.all
      .filter(outcome => picture.contains("region {outcome.name}"))
      .map(outcome => outcome.name)
    == ["clean", "burned", "unfinished"]
}

test "the star, its box and the numbers are drawn at their settings" {
  // Speeds 0, 5, 10 and 15 are at x = 113.1, 258.5, 404 and 549.5. Power 5 is at y = 354.
  picture =
    plot_of(grid(["ccu", "ccu"]), Request { margin: Margin { speed: 5, power: 5 }, suggestions: 1 })
  expect picture.contains("Recommended: speed 5, power 5, with a margin of ±5 speed and ±5 power")
  expect picture.contains("translate(258.5 354.0)'>{star().text()}")
  expect picture.contains(
    "'margin-box'><path d='M113.1 599.5L404.0 599.5L404.0 108.5L113.1 108.5Z'"
  )
  expect picture.contains("translate(549.5 354.0)'>{badge(1).text()}")
  expect picture.contains(`id="dependable"`) and picture.contains(">speed 15, power 5<")
}

test "with no recommendation there's no star or box" {
  picture = plot_of(grid(["ccu", "ccu"]), Request { margin: Margin { speed: 6, power: 5 } })
  expect picture.contains("keeps ±6 speed and ±5 power.")
  expect not picture.contains(star().text()) and not picture.contains("margin-box")
}

test "labels can't break the picture" {
  odd = Labels { title: "<b> & \u{1}", speed: "</svg>", power: "\"" }
  picture = svg(analyses.analyze(grid(["c"]), Request { margin: none }), odd)
  expect picture.contains("&lt;b&gt; &amp; \u{fffd}") and picture.count("</svg>") == 1
}

test "any log is drawn with finite numbers" (first: Cut, rest: List<Cut>) {
  set_time_limit(120s)
  picture = plot_of([first] + rest).lower_ascii().replace("unfinished", "")
  expect not picture.contains("nan") and not picture.contains("inf")
}
