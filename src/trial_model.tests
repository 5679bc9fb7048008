// A slow model of how a faster trial is chosen, written from NOTES.md. It tries every power, and
// measures each corner against every row of the log.
import ./cuts { Cut }
import ./exact_model { tested_range, tested_spans }
import ./plane { Margin, Rect, Setting, Steps }
import ./samples { at }
import ./suggest_model { distance }

fn is_nearer_clean(log: [Cut], failed: [Setting], corner: Setting) -> Bool {
  spans = tested_spans(log)
  log.any(cut => {
    gap = distance(corner, cut.setting, spans)
    not failed.has(cut.setting) and failed.all(other => gap < distance(corner, other, spans))
  })
}

// The trial boxes of the promising settings at one speed, from the lowest power up.
pub fn promising_boxes(
  log: [Cut],
  speed: Int,
  reach: Margin,
  steps: Steps,
  limits: Setting,
) -> List<Rect> {
  failed = log.filter(cut => cut.outcome != :clean).map(cut => cut.setting)
  (slowest, weakest) = (tested_range(log, 0).0, tested_range(log, 1).0)
  var boxes = List<Rect>()
  for power in weakest / steps.power * steps.power..=limits.power by steps.power {
    (left, right) = (speed - reach.speed, speed + reach.speed)
    (bottom, top) = (power - reach.power, power + reach.power)
    if left < slowest or bottom < weakest or right > limits.speed or top > limits.power { continue }
    if failed.any(bad => left <= bad.speed <= right and bottom <= bad.power <= top) { continue }
    corners = [at(left, bottom), at(left, top), at(right, bottom), at(right, top)]
    if corners.all(corner => is_nearer_clean(log, failed, corner)) {
      boxes.push(Rect { low: corners[0], high: corners[3] })
    }
  }

  boxes
}
