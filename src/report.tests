import ./analysis as analyses { Request }
import ./samples { back_off_job, crowded_job }

// The largest whole percent of one speed that the other is below it.
fn percent_below(fast: Int, slow: Int) -> Int {
  var percent = 0
  while 100 * slow <= (100 - (percent + 1)) * fast { percent += 1 }
  percent
}

test "a back-off tells of each way that it differs from what was asked, and of no other" {
  set_time_limit(120s)
  var counts = Map<(Bool, Bool), Int>()
  for seed in 0..3000 {
    (log, request) = if seed < 1500 { back_off_job(u64(seed)) } else { crowded_job(u64(seed)) }
    found = analyses.analyze(log, request)
    now = found.verdict.recommendation()?.setting else continue
    usual = analyses.analyze(log, Request { ..request, back_off: none })
    before = usual.verdict.recommendation()?.setting else panic("it's backed off from something")
    percent = request.back_off else panic("the job backs off")

    drop = percent_below(before.speed, now.speed)
    expect (seed, headline(found.verdict).cut_text(", backed off ").1) == (seed, "{drop}%")

    aim = before.speed * (100 - percent) / (100 * request.steps.speed) * request.steps.speed
    var expected = List<Text>()
    if now.speed < aim {
      expected.push("  no power keeps the margin at speed {aim}, so this is {drop}% below")
    }

    if now.power != before.power {
      expected.push("  the power changes too, from {before.power} to {now.power}")
    }

    report = text(found)
    from_reason = report.cut_text("  at least ").1 else panic("it gives a reason")
    up_to_box = from_reason.cut_text("\n  margin box").0
    expect (seed, up_to_box.lines()[1..].join("\n")) == (seed, expected.join("\n"))
    counts.increment((now.speed < aim, now.power != before.power))
  }

  expect counts.size == 4 and counts.values().all(count => count >= 5)
}
