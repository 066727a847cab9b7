// The color scale, which runs from nobody active to the best share among the finished cells.
import ./report { Report }
import ./triangle { Cohort }

// From pale to dark, so that it reads in gray too.
const stops: [[F64; 3]; 5] = [
  [247.0, 250.0, 240.0],
  [190.0, 228.0, 200.0],
  [104.0, 188.0, 198.0],
  [40.0, 122.0, 178.0],
  [18.0, 54.0, 116.0],
]

pub data Scale { top_percent: Int }

fn best_percent(cohort: Cohort) -> Int? {
  ((try cohort.finished.max()) * 100).ceil_div(cohort.size)
}

// A small cohort's luck would wash out the rest, so it only sets the scale if all are small.
pub fn Scale.new(report: Report) -> Scale {
  cohorts = report.triangle.cohorts
  best = cohorts.filter(cohort => not report.is_small(cohort)).filter_map(best_percent).max()
    else cohorts.filter_map(best_percent).max()
    else 100
  Scale { top_percent: max(best, 1).round_up(if best > 10 { 10 } else { 2 }) }
}

// From 0 to 1. A share above the top, which only a small cohort can have, is as dark as the top.
pub fn Scale.depth(self, share: F64) -> F64 { min(share * 100.0 / F64(@top_percent), 1.0) }

pub fn needs_light_text(depth: F64) -> Bool { depth > 0.66 }

pub fn color(depth: F64) -> Text {
  position = depth * F64(stops.size - 1)
  below = position.floor().to_int_clamped(0, stops.size - 2)
  var hex = "#"
  for channel in 0..3 {
    (from, to) = (stops[below][channel], stops[below + 1][channel])
    hex.add((from + (to - from) * (position - F64(below))).round().to_int_clamped(0, 255).hex(2))
  }

  hex
}

expect color(0.0) == "#f7faf0"
expect color(0.5) == "#68bcc6"
expect color(1.0) == "#123674"
