// Runs the real main on a simulated machine. Each subject has its tests in a file in command/. This
// one has what they share, and the test that covers every kind of request.
import server/scenarios { CommandResult, run_command }
import ./samples { back_off_job, faster_job, random_job }

// The simulated machine starts with this log in cuts.csv.
pub const square = """
  speed,power,outcome
  100,10,clean
  300,10,clean
  100,50,clean
  300,50,clean
  500,10,unfinished
  500,50,burred
  """

pub const all_clean = """
  speed,power,outcome
  1000,1000,clean
  2000,1000,clean
  1000,1600,clean
  2000,1600,clean

  """

pub const one_burred = all_clean + "3000,1400,burred\n"

pub const mild_steel: [u8] = embed "../examples/mild-steel.csv"

// These margins suit `square`, and the other two sets of options suit the logs in thousands.
pub const margins = "--speed-margin 50 --power-margin 5"
pub const by_fifties = "--speed-margin 200 --power-margin 100 --speed-step 50 --power-step 50"
pub const by_hundreds = "--speed-margin 200 --power-margin 100 --speed-step 100 --power-step 100"

pub fn with_tool(scene: fn()) {
  scenarios.run(main, autostart: false, files: [("cuts.csv", square)], scene)
}

pub fn run_saving(arguments: Str, input: [u8] = "") -> CommandResult {
  run_command("{arguments} -o plot.svg", input: input)
}

pub fn refusal(message: Str) -> CommandResult {
  CommandResult { exit_code: 2, stderr: "process-window: {message}\n" }
}

fn command_line(request: Request) -> Text {
  var line = "--speed-step {request.steps.speed} --power-step {request.steps.power}"
  if request.margin is some(margin) {
    line += " --speed-margin {margin.speed} --power-margin {margin.power}"
  }

  if request.back_off is some(percent) { line += " --back-off {percent}" }

  // A limit of 0 can only be the default.
  if request.faster_within is some(limits) {
    line += " --faster"
    if limits.speed > 0 { line += " --max-speed {limits.speed}" }
    if limits.power > 0 { line += " --max-power {limits.power}" }
  }

  line + " --suggest {request.suggestions}"
}

// The numbers that the report should give after its first paragraph, in order.
fn numbers_to_report(found: Analysis) -> List<Int> {
  var numbers = List<Int>()
  if found.verdict.recommendation() is some(chosen) {
    (speed, power, margin) = (chosen.setting.speed, chosen.setting.power, chosen.margin)
    numbers.extend([speed, power])
    if found.verdict is :backed_off(_, from) {
      numbers.extend([from.percent, from.fastest.setting.speed])
    }

    numbers.extend([margin.speed, margin.power])
    if found.verdict is :backed_off(_, from) {
      (aim, old_power) = (from.aim(found.steps), from.fastest.setting.power)
      if speed < aim { numbers.extend([aim, from.drop_to(chosen.setting)]) }
      if power != old_power { numbers.extend([old_power, power]) }
    }

    numbers.extend([speed - margin.speed, speed + margin.speed])
    numbers.extend([power - margin.power, power + margin.power])
    if chosen.power_room != margin.power { numbers.push(chosen.power_room) }
  }

  if found.verdict is :none_slower(from) {
    (fastest, margin) = (from.fastest.setting, from.fastest.margin)
    numbers.extend([from.percent, fastest.speed, margin.speed, margin.power])
    numbers.extend([fastest.speed, fastest.power])
  }

  if found.verdict is :too_wide(requested, widest) {
    numbers.extend([requested.speed, requested.power, widest.speed, widest.power])
  }

  if found.plan is :none_within(limits) { numbers.extend([limits.speed, limits.power]) }
  if found.plan is :found(trial) {
    for index, cut in trial.cuts { numbers.extend([index + 1, cut.speed, cut.power]) }
    numbers.extend([trial.earns.speed, trial.earns.power])
  }

  for index, next in found.suggestions {
    numbers.extend([index + 1, next.setting.speed, next.setting.power])
  }

  numbers
}

// The proofs begin after the log and the options are read, and end before anything is printed.
test "the command prints the numbers that were proved" (seed: u32) with scenarios {
  set_time_limit(120s)
  (log, request) = each(random_job(seed), faster_job(seed), back_off_job(seed))
  found = analysis.analyze(log, request)
  rows = log.map(cut => "{cut.outcome.name},{cut.setting.power},{cut.setting.speed}\n")
  with_tool(() => {
    ran = run_saving("- {command_line(request)}", input: "outcome,power,speed\n" + rows.join(""))
    is_recommended = found.verdict is :fastest(_) | :roomiest(_) | :backed_off(_, _)
    expect ran.exit_code == if is_recommended { 0 } else { 1 }
    advice = ran.stdout.cut_text("\n\n").1 else panic("there's a verdict")
    words = advice.replace("±", "").replace("%", "").replace(",", "").replace(".", "")
    expect words.words().filter_map(word => word.to_int()) == numbers_to_report(found)
  })
}
