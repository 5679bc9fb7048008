import ./analysis as analyses { Request }
import ./cuts { Cut }
import ./drawing { distance, is_at, is_moved, joins, seen_at, shapes, symbols }
import ./glyphs { badge, dependable_tint, erratic_ring, mark, star, style, suggestion_ink }
import ./plane { Margin, Setting, Steps }
import ./recommend { Recommendation }
import ./samples { at, back_off_job, clustered_job, cut_at, faster_job, grid, random_job }
import ./trial { Trial }

const labels = Labels { title: "Steel", speed: "Speed", power: "Power" }

fn plot_of(log: [Cut], request: Request = Request { margin: none }) -> Text {
  svg(analyses.analyze(log, request), labels)
}

test "each setting has one mark, and each outcome that occurs has a region" {
  picture = plot_of(grid(["ncc", "ccu"]) + [cut_at(0, 0, :burned)])
  expect picture.count(`class="test"`) == 6
  expect picture.contains("<title>speed 0, power 0: burned</title><circle")
  expect Outcome.all
      .filter(outcome => picture.contains("region {outcome.name}"))
      .map(outcome => outcome.name)
    == ["clean", "burned", "unfinished"]
}

test "the star, its box and the numbers are drawn at their settings" {
  // Speeds 0, 5, 10 and 15 are at x = 113.1, 258.5, 404 and 549.5. Power 5 is at y = 354.
  picture =
    plot_of(grid(["ccu", "ccu"]), Request { margin: Margin { speed: 5, power: 5 }, suggestions: 1 })
  expect picture.contains("Recommended: speed 5, power 5, with a margin of ±5 speed and ±5 power")
  expect picture.contains("translate(258.5 354.0)'>{star().text()}")
  expect picture.contains(
    "'margin-box'><path d='M113.1 599.5L404.0 599.5L404.0 108.5L113.1 108.5Z'"
  )
  expect picture.contains("translate(549.5 354.0)'>{badge(1).text()}")
  expect picture.contains(`id="dependable"`) and picture.contains(">speed 15, power 5<")
}

test "the headline gives the margin of the box that's drawn, and not the extra room in power" {
  expect plot_of(grid(["cc", "cc"]), Request { margin: Margin { speed: 2, power: 1 } })
    .contains(">Recommended: speed 8, power 5, with a margin of ±2 speed and ±1 power<")
}

test "with no recommendation there's no star or box" {
  picture = plot_of(grid(["ccu", "ccu"]), Request { margin: Margin { speed: 6, power: 5 } })
  expect picture.contains("keeps ±6 speed and ±5 power.")
  expect not picture.contains(star().text()) and not picture.contains("margin-box")
}

test "a back-off moves the star and its box, and ends the headline with the real drop" {
  // Speeds 0, 5, 10 and 20 are at x = 113.1, 258.5, 404 and 694.9.
  request = Request {
    margin: Margin { speed: 5, power: 5 },
    steps: Steps { speed: 5 },
    back_off: 40,
  }

  picture = plot_of(grid(["ccc", "ccc"]), request)
  expect picture.contains(
    ">Recommended: speed 5, power 5, with a margin of ±5 speed and ±5 power, backed off 66%<"
  )
  expect symbols(picture, star().text()) == [[258.5, 354.0]]
  expect picture.contains(
    "'margin-box'><path d='M113.1 599.5L404.0 599.5L404.0 108.5L113.1 108.5Z'"
  )
}

test "with no setting to back off to, there's no star or box" {
  request = Request { margin: Margin { speed: 5, power: 5 }, back_off: 10 }
  picture = plot_of(grid(["cc", "cc"]), request)
  expect picture.contains(">No setting at least 10% below speed 5 keeps ±5 speed and ±5 power.<")
  expect not picture.contains(star().text()) and not picture.contains("margin-box")
}

test "labels can't break the picture" {
  odd = Labels { title: "<b> & \u{1}", speed: "</svg>", power: "\"" }
  picture = svg(analyses.analyze(grid(["c"]), Request { margin: none }), odd)
  expect picture.contains("&lt;b&gt; &amp; \u{fffd}") and picture.count("</svg>") == 1
}

test "any log is drawn with finite numbers" (first: Cut, rest: List<Cut>) {
  set_time_limit(120s)
  picture = plot_of([first] + rest).lower_ascii().replace("unfinished", "")
  expect not picture.contains("nan") and not picture.contains("inf")
}

fn expect_shapes(drawn: [List<drawing.Spot>], expected: [List<Setting>], log: [Cut]) {
  expect drawn.size == expected.size
  for settings in expected { expect drawn.any(shape => joins(shape, settings, log)) }
}

fn ring(corners: [Setting]) -> List<List<Setting>> {
  List.filled_by(corners.size, i => [corners[i], corners[(i + 1) % corners.size]])
}

test "the outline runs around the clean tests, and around a failure among them" {
  log = grid(["c...c..u", "..c.....", ".crcc...", "..c.....", "c...c..u"])
  around = ring([at(0, 0), at(40, 0), at(40, 20), at(40, 40), at(0, 40)])
  hole = ring([at(20, 10), at(30, 20), at(20, 30), at(10, 20)])
  expect_shapes(shapes(plot_of(log), `id="dependable"`), around + hole, log)
}

test "the clean triangles are filled, and outlined wherever just one has an edge" (seed: u32) {
  set_time_limit(120s)
  (log, request) = random_job(seed)
  found = analyses.analyze(log, request)
  picture = svg(found, labels)
  failed = log.filter(cut => cut.outcome != :clean).map(cut => cut.setting)
  clean = found.mesh.triangles
    .map(corners => corners.map(test => test.setting))
    .filter(corners => not corners.any(corner => failed.has(corner)))
  expect_shapes(shapes(picture, "fill=\"{dependable_tint}\""), clean, log)

  var outline = List<List<Setting>>()
  for (a, b) in found.mesh.edges {
    if clean.count(corners => corners.has(a.setting) and corners.has(b.setting)) == 1 {
      outline.push([a.setting, b.setting])
    }
  }

  expect_shapes(shapes(picture, `id="dependable"`), outline, log)
}

test "each test is marked at its setting, in its own outcome's shade and no other" {
  log = grid(["nncr", "nccu", "ccru"]) + [cut_at(10, 10, :burred)]
  picture = plot_of(log)
  for cut in grid(["nncr", "nrcu", "ccru"]) {
    Cut { setting, outcome } = cut
    ring_if_erratic: Html = if setting == at(10, 10) { erratic_ring() } else { "" }
    symbol: Html = "<title>speed {setting.speed}, power {setting.power}: {outcome.name}</title>{ring_if_erratic}{mark(outcome)}"
    expect joins(symbols(picture, symbol.text()), [setting], log)
    for shade in Outcome.all {
      corners = shapes(picture, "region {shade.name}").flat_map(shape => shape)
      expect corners.any(spot => is_at(spot, setting, log)) == (shade == outcome)
      expect shapes(picture, style(shade).tint) == shapes(picture, "region {shade.name}")
    }
  }
}

test "the star, its box and each number are at their settings, on any range" (seed: u32) {
  set_time_limit(120s)
  (log, request) = each(random_job(seed), back_off_job(seed))
  found = analyses.analyze(log, request)
  picture = svg(found, labels)
  for index, next in found.suggestions {
    expect joins(symbols(picture, "fill=\"{suggestion_ink}\">{index + 1}<"), [next.setting], log)
  }

  (stars, boxes) = (symbols(picture, star().text()), shapes(picture, "margin-box"))
  Recommendation { setting, margin, .. } = found.verdict.recommendation() else {
    expect stars.is_empty() and boxes.is_empty()
    return
  }

  expect joins(stars, [setting], log)
  expect boxes.size == 1 and boxes[0].size == 4
  for i, (across, up) in [(-1, -1), (1, -1), (1, 1), (-1, 1)] {
    corner = at(setting.speed + across * margin.speed, setting.power + up * margin.power)
    expect is_at(boxes[0][i], corner, log)
  }
}

test "each axis has its own name, and its numbers are at their levels" {
  picture = plot_of([cut_at(1000, 20, :clean), cut_at(3000, 60, :burned)])
  expect picture.contains("<text x='113.1' y='645' text-anchor='middle'>1000<")
  expect picture.contains("<text x='694.9' y='645' text-anchor='middle'>3000<")
  expect picture.contains("y='599.5' dy='4' text-anchor='end'>20<")
  expect picture.contains("y='108.5' dy='4' text-anchor='end'>60<")
  expect picture.contains(`y="670">Speed<`) and picture.contains(`rotate(-90)">Power<`)
}

test "the legend lists the first eight suggestions, and the plot has them all" {
  picture = plot_of(grid(["crcrcrcrcrc"]), Request { margin: none, suggestions: 10 })
  for number in 1..=10 {
    is_listed = number <= 8
    expect picture.count(badge(number).text()) == if is_listed { 2 } else { 1 }
    row = "{badge(number).text()}<text x='24' y='4'>speed {105 - 10 * number}, power 0<"
    expect picture.contains(row) == is_listed
  }
}

test "a trial's cuts are numbered on wider axes, and the legend says what its box would earn" {
  // Speeds 0, 10, 20 and 30 are at x = 113.1, 307, 501 and 694.9.
  (margin, steps) = (Margin { speed: 5, power: 5 }, Steps { speed: 5, power: 5 })
  picture = plot_of(grid(["cc", "cc"]), Request { margin, steps, faster_within: at(40, 10) })
  expect picture.contains("Recommended: speed 5, power 5,")
  expect picture.contains(
    "'trial-box'><path d='M501.0 599.5L694.9 599.5L694.9 108.5L501.0 108.5Z' fill='none' stroke='#6b2fa0' stroke-width='2.5'/>"
  )
  expect picture.contains(
    "'margin-box'><path d='M113.1 599.5L307.0 599.5L307.0 108.5L113.1 108.5Z'"
  )
  expect picture.contains("<text x='694.9' y='645' text-anchor='middle'>30<")
  expect picture.contains("translate(501.0 108.5)'>{badge(2).text()}")
  expect picture.contains("{badge(2).text()}<text x='24' y='4'>speed 20, power 10<")
  legend_end = picture.cut_text(">trial box, which would earn<").1 else panic("it's named")
  expect legend_end.contains(">speed 25, power 5<")
}

test "a trial is drawn at its settings, and only what's tested is shaded" (seed: u32) {
  set_time_limit(120s)
  (log, request) = faster_job(seed)
  found = analyses.analyze(log, request)
  picture = svg(found, labels)
  usual = plot_of(log, Request { ..request, faster_within: none })
  Trial { box, cuts, earns } = found.plan.trial() else {
    expect picture == usual
    return
  }

  shown = log + cuts.map(setting => Cut { setting, outcome: :clean })
  expect_shapes(shapes(picture, "trial-box"), [box.corners().map(corner => corner)], shown)
  expect picture.contains("'><text x='24' y='4'>speed {earns.speed}, power {earns.power}<")
  for index, cut in cuts {
    expect joins(symbols(picture, "fill=\"{suggestion_ink}\">{index + 1}<"), [cut], shown)
  }

  expect picture.count("<circle r=\"10\"") == 2 * cuts.size

  // Every shape is the one that's drawn without a trial, moved to the wider axes.
  for marker in Outcome.all.map(outcome => "region {outcome.name}")
      + [dependable_tint, "id=\"dependable", "margin-box"] {
    before = shapes(usual, marker).flat_map(shape => shape)
    after = shapes(picture, marker).flat_map(shape => shape)
    expect before.size == after.size
    for i, spot in before { expect is_moved(spot, log, after[i], shown) }
  }
}

// A number's disc, with its ring, is 22 pixels across, and so is the star. The SVG's rounding can
// add or take 0.15. Returns how many numbers stand off from their settings.
fn expect_readable_numbers(log: [Cut], request: Request) -> Int {
  found = analyses.analyze(log, request)
  picture = svg(found, labels)
  count = found.plan.trial()?.cuts.size else found.suggestions.size
  var taken = symbols(picture, star().text()), unmoved = copy taken
  var left_places = List<drawing.Spot>()
  for number in 1..=count {
    marker = "fill=\"{suggestion_ink}\">{number}<"
    (place, seen) = (symbols(picture, marker)[0], seen_at(picture, marker))
    expect taken.all(other => distance(other, seen) > 21.85)
    expect 11.0 <= seen[0] <= 741.0 and 76.0 <= seen[1] <= 679.0
    taken.push(seen)
    if seen == place {
      unmoved.push(place)
      continue
    }

    [[start, end]] = shapes(picture, marker) else panic("a line ties it to its setting")
    expect start == [0.0, 0.0] and distance([place[0] + end[0], place[1] + end[1]], seen) < 0.01
    expect distance(place, seen) < 120.0
    left_places.push(place)
  }

  // A trial's numbers move together. Any other only moves if something is in its way.
  if found.plan is not :found(_) {
    expect left_places.all(place => unmoved.any(other => distance(other, place) < 22.15))
  }

  left_places.size
}

test "a trial's numbers stand off from a tiny box, and from a corner that's under the star" {
  (margin, steps) = (Margin { speed: 5, power: 5 }, Steps { speed: 5, power: 5 })
  request = Request { margin, steps, faster_within: each(at(6000, 1200), at(15, 20)) }
  expect plot_of(grid(["cc", "cc"]), request).contains("<path d='M0 0L16.0 -16.0'")
  expect expect_readable_numbers(grid(["cc", "cc"]), request) > 0
}

test "no number of a trial is hidden by another, or by the star" (seed: u32) {
  set_time_limit(120s)
  (log, request) = faster_job(seed)
  _ = expect_readable_numbers(log, request)
}

test "up to twenty numbers can all be read, and only one that would be hidden moves" (seed: u32) {
  set_time_limit(120s)
  (log, request) = each(random_job(seed), clustered_job(seed))
  _ = expect_readable_numbers(log, Request { ..request, suggestions: min(request.suggestions, 20) })
}

test "twenty numbers can be read in many crowds, even when they're all in one place" {
  set_time_limit(120s)
  var moved = Set<Int>()
  for seed in 0..300 {
    (log, request) = clustered_job(u64(seed))
    moved.add(expect_readable_numbers(log, request))
  }

  expect moved.has(1) and moved.has(10) and moved.has(19) and moved.has(20)
}

test "with more than twenty numbers, each is drawn at its setting" {
  log = grid(["cr".repeat(30)])
  expect plot_of(log, Request { margin: none, suggestions: 20 }).contains("<path d='M0 0L")
  expect not plot_of(log, Request { margin: none, suggestions: 21 }).contains("<path d='M0 0L")
}
