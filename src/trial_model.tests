// A slow model of how a faster trial is chosen, written from NOTES.md. It tries every power, and
// measures each corner against every row of the log. For what a new run would recommend, it makes
// one.
import ./analysis { Request }
import ./cuts { Cut }
import ./plane { Margin, Rect, Setting, Steps }
import ./ranges { tested_range, tested_spans }
import ./samples { at }
import ./trial { Plan, Trial }

// The squared distance with each axis stretched to the product of the spans. The model of
// suggestions has its own, so that one slip can't change both.
fn distance(a: Setting, b: Setting, spans: [Int; 2]) -> i128 {
  (across, up) = (i128((a.speed - b.speed) * spans[1]), i128((a.power - b.power) * spans[0]))
  across * across + up * up
}

fn is_nearer_clean(log: [Cut], failed: [Setting], corner: Setting) -> Bool {
  spans = tested_spans(log)
  log.any(cut => {
    gap = distance(corner, cut.setting, spans)
    not failed.has(cut.setting) and failed.all(other => gap < distance(corner, other, spans))
  })
}

// The trial boxes of the promising settings at one speed, from the lowest power up.
pub fn promising_boxes(
  log: [Cut],
  speed: Int,
  reach: Margin,
  steps: Steps,
  limits: Setting,
) -> List<Rect> {
  failed = log.filter(cut => cut.outcome != :clean).map(cut => cut.setting)
  (slowest, weakest) = (tested_range(log, 0).0, tested_range(log, 1).0)
  var boxes = List<Rect>()
  for power in weakest / steps.power * steps.power..=limits.power by steps.power {
    (left, right) = (speed - reach.speed, speed + reach.speed)
    (bottom, top) = (power - reach.power, power + reach.power)
    if left < slowest or bottom < weakest or right > limits.speed or top > limits.power { continue }
    if failed.any(bad => left <= bad.speed <= right and bottom <= bad.power <= top) { continue }
    corners = [at(left, bottom), at(left, top), at(right, bottom), at(right, top)]
    if corners.all(corner => is_nearer_clean(log, failed, corner)) {
      boxes.push(Rect { low: corners[0], high: corners[3] })
    }
  }

  boxes
}

// What a run without --faster recommends, once these cuts are logged as clean.
pub fn rerun(log: [Cut], cuts: [Setting], request: Request) -> Setting? {
  later = cuts.map(setting => Cut { setting, outcome: :clean }) + log
  plain = Request { margin: request.margin, steps: request.steps, suggestions: 0 }
  analysis.analyze(later, plain).verdict.recommendation()?.setting
}

pub fn plan(log: [Cut], request: Request) -> Plan {
  limits = request.faster_within else return :not_sought
  today = rerun(log, [], request) else return :not_sought
  (steps, margin) = (request.steps, request.margin else panic("a trial needs margins"))
  reach = Margin {
    speed: (margin.speed + steps.speed - 1) / steps.speed * steps.speed,
    power: (margin.power + steps.power - 1) / steps.power * steps.power,
  }

  for doublings in reverse 0..=20 {
    speed = today.speed + 2.pow(doublings) * steps.speed
    if speed > limits.speed { continue }
    var boxes = promising_boxes(log, speed, reach, steps, limits)
    while boxes.size > 2 { boxes = copy boxes[1..boxes.size - 1] }
    box = boxes.first() else continue
    cuts = box.corners()
      .filter(corner => not log.any(cut => cut.setting == corner))
      .sorted_by(corner => (corner.speed, corner.power))
    if rerun(log, cuts, request) is some(earns) and earns.speed >= speed {
      return :found(Trial { box, cuts, earns })
    }
  }

  :none_within(limits)
}
