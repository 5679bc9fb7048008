import ./analysis as analyses { Request }
import ./cuts { Cut }
import ./samples { cut_at, grid }

const labels = Labels { title: "Steel", speed: "Speed", power: "Power" }

fn plot_of(log: [Cut], request: Request = Request { margin: none }) -> Text {
  svg(analyses.analyze(log, request), labels)
}

test "each setting has one mark, and each outcome that occurs has a region" {
  picture = plot_of(grid(["ncc", "ccu"]) + [cut_at(0, 0, :burned)])
  expect picture.count(`class="test"`) == 6
  expect picture.contains("<title>speed 0, power 0: burned</title><circle")
  expect Outcome.all
      .filter(outcome => picture.contains("region {outcome.name}"))
      .map(outcome => outcome.name)
    == ["clean", "burned", "unfinished"]
}

test "labels can't break the picture" {
  odd = Labels { title: "<b> & \u{1}", speed: "</svg>", power: "\"" }
  picture = svg(analyses.analyze(grid(["c"]), Request { margin: none }), odd)
  expect picture.contains("&lt;b&gt; &amp; \u{fffd}") and picture.count("</svg>") == 1
}

test "any log is drawn with finite numbers" (first: Cut, rest: List<Cut>) {
  picture = plot_of([first] + rest).lower_ascii().replace("unfinished", "")
  expect not picture.contains("nan") and not picture.contains("inf")
}
