// Puts an analysis into words.
import ./analysis { Analysis, Verdict }
import ./back_off { BackOff }
import ./cuts { Outcome }
import ./plane { Margin, Setting, Steps }
import ./recommend { Recommendation }
import ./trial { Plan, Trial }

pub fn text(analysis: Analysis) -> Text {
  paragraphs = [
    test_lines(analysis),
    verdict_lines(analysis.verdict, analysis.steps),
    no_trial_lines(analysis.plan),
    next_lines(analysis),
  ]
  paragraphs.filter(lines => not lines.is_empty()).map(lines => lines.join("\n") + "\n").join("\n")
}

pub fn setting_text(setting: Setting) -> Text { "speed {setting.speed}, power {setting.power}" }

fn margin_text(margin: Margin) -> Text { "±{margin.speed} speed and ±{margin.power} power" }

fn recommendation_text(chosen: Recommendation) -> Text {
  "Recommended: {setting_text(chosen.setting)}, with a margin of {margin_text(chosen.margin)}"
}

fn back_off_text(from: BackOff) -> Text {
  "at least {from.percent}% below speed {from.fastest.setting.speed}"
}

fn test_lines(analysis: Analysis) -> List<Text> {
  tests = analysis.mesh.tests
  cuts = analysis.cut_count.with_noun("cut", "cuts")
  settings = tests.size.with_noun("setting", "settings")
  counts =
    Outcome.all.map(outcome => "{tests.count(test => test.outcome == outcome)} {outcome.name}")

  var lines: List<Text> = ["{cuts} at {settings}: {counts.join(", ")}"]
  for test in tests {
    if not test.is_erratic { continue }
    lines.push(
      "  {setting_text(test.setting)} passed and failed, so it counts as {test.outcome.name}"
    )
  }

  lines
}

// The verdict in one line, for the top of the plot.
pub fn headline(verdict: Verdict) -> Text {
  match verdict {
    :fastest(chosen) | :roomiest(chosen) => recommendation_text(chosen)
    :backed_off(chosen, from) => {
      "{recommendation_text(chosen)}, backed off {from.drop_to(chosen.setting)}%"
    }
    :none_slower(from) => {
      "No setting {back_off_text(from)} keeps {margin_text(from.fastest.margin)}."
    }
    :too_wide(requested, _) => "No setting on the machine's steps keeps {margin_text(requested)}."
    :no_room => "No setting on the machine's steps has a margin on both axes."
    :no_region => "No setting is dependable yet. That takes a triangle of three clean tests."
  }
}

fn verdict_lines(verdict: Verdict, steps: Steps) -> List<Text> {
  match verdict {
    :fastest(chosen) => recommendation_lines(chosen, "the fastest setting that keeps")
    :roomiest(chosen) => recommendation_lines(chosen, "the setting with the most room:")
    :backed_off(chosen, from) => {
      reason = "{back_off_text(from)}, the fastest that keeps"
      recommendation_lines(chosen, reason, surprise_lines(chosen.setting, from, steps))
    }
    :none_slower(from) => [
      headline(verdict),
      "  without --back-off, the recommendation is {setting_text(from.fastest.setting)}",
    ]
    :too_wide(_, widest) => [
      headline(verdict),
      "  in those proportions, the most that fits is {margin_text(widest)}",
    ]
    :no_room | :no_region => [headline(verdict)]
  }
}

// What a back-off did besides taking the percent off the speed.
fn surprise_lines(setting: Setting, from: BackOff, steps: Steps) -> List<Text> {
  (aim, drop) = (from.aim(steps), from.drop_to(setting))
  var lines = List<Text>()
  if setting.speed < aim {
    lines.push("  no power keeps the margin at speed {aim}, so this is {drop}% below")
  }

  if setting.power != from.fastest.setting.power {
    lines.push("  the power changes too, from {from.fastest.setting.power} to {setting.power}")
  }

  lines
}

fn recommendation_lines(chosen: Recommendation, reason: Str, details: [Text] = []) -> List<Text> {
  (low, high) = (chosen.box().low, chosen.box().high)
  var lines: List<Text> = [
    "Recommended: {setting_text(chosen.setting)}",
    "  {reason} {margin_text(chosen.margin)}",
  ]

  lines.extend(details)
  lines.push("  margin box: speed {low.speed} to {high.speed}, power {low.power} to {high.power}")
  if chosen.power_room > chosen.margin.power {
    lines.push("  power has room for ±{chosen.power_room}")
  }

  lines
}

fn no_trial_lines(plan: Plan) -> List<Text> {
  :none_within(limits) = plan else return []
  ["No faster trial within speed {limits.speed} and power {limits.power}."]
}

fn trial_lines(trial: Trial) -> List<Text> {
  var lines: List<Text> = ["Test next, to go faster:"]
  for index, cut in trial.cuts { lines.push("  {index + 1}. {setting_text(cut)}") }
  lines.push("  if all cut clean, the recommendation becomes {setting_text(trial.earns)}")
  lines
}

fn next_lines(analysis: Analysis) -> List<Text> {
  if analysis.plan is :found(trial) { return trial_lines(trial) }

  outcome = analysis.mesh.tests[0].outcome
  if analysis.mesh.tests.all(test => test.outcome == outcome) {
    return ["Every test is {outcome.name}, so test a wider range to find the boundary."]
  }

  if analysis.suggestions.is_empty() { return [] }
  var lines: List<Text> = ["Test next:"]
  for index, next in analysis.suggestions {
    (a, b) = next.between
    lines.push("  {index + 1}. {setting_text(next.setting)} (between {a.name} and {b.name})")
  }

  lines
}
