// Tells the spells among the weeks' effects from the wander that chance puts in them.
//
// If users soon leave, or sign-ups pause, weeks that are far apart can only be compared through
// those in between. Their errors then add up, and chance looks like a slump of months. But a real
// spell begins and ends with a step from one week to the next, and a step's error doesn't add up.
part of drift

// What a spell's steps have to explain, in squared standard errors. One that reaches an end of the
// log has a single step, and there are far fewer of those to choose from. In simulated logs, more
// misses real slumps, and less takes chance for one.
const one_step_cost = 12.0
const two_step_cost = 20.0

// With fewer, one odd week is half of the steps, and errors have little room to add up.
const least_points = 6

// The median of a chi-squared with one degree of freedom.
const median_chi_squared = 0.455

// The steps' median is a rough guide to their noise, and may be out by this factor.
const roughness = 16.0

pub data Wander {
  path: List<Point>,  // The points without their spells.
  misfit: F64,        // Its weighted squares about a line.
  is_evident: Bool,   // That's over a standard error more than weeks that err apart would give.
  noise: F64,         // What any other spell has to stand out from.
  doubt: F64,         // What the spells, found or missed, add to the variance of the line's slope.
}

// The path's effect in a week, or else in the last one before that it has.
pub fn Wander.at(self, diagonal: Int) -> F64 {
  @path[max(@path.partition_point(point => point.diagonal <= diagonal) - 1, 0)].effect
}

// The change from one point to the next, beyond the drift. Its variance is the noise over its
// weight.
data Step { size: F64 = 0.0, weight: F64 = 0.0 }

// There's a step into each point and one out of the last. Those at the ends have no weight.
fn steps_of(points: [Point]) -> List<Step> {
  gaps = List.filled_by(points.size - 1, at => F64(points[at + 1].diagonal - points[at].diagonal))
  slopes = List.filled_by(gaps.size, at => (points[at + 1].effect - points[at].effect) / gaps[at])
  typical = median(slopes) else panic("there are several weeks")
  between = List.filled_by(gaps.size, at => Step {
    size: (slopes[at] - typical) * gaps[at],
    weight: 1.0 / (gaps[at] * (1.0 / points[at].weight + 1.0 / points[at + 1].weight)),
  })

  [Step {}] + between + [Step {}]
}

// The noise that most of the steps suggest.
fn noise_in(steps: [Step]) -> F64 {
  squares = steps[1..steps.size - 1].map(step => step.size * step.size * step.weight)
  (median(squares) else panic("there are several weeks")) / median_chi_squared
}

// A fit with as many effects as cells, as for a two-week trial, shows no noise of its own. It's
// taken to have a Poisson count's, unless the steps rule that out.
pub fn unseen_noise(points: [Point]) -> F64 {
  if points.size < least_weeks { 1.0 } else { min(roughness * noise_in(steps_of(points)), 1.0) }
}

// The points from `start` to `end`, and how far their two steps put them off the others.
data Spell { start: Int, end: Int, depth: F64, variance: F64 }

fn spell(steps: [Step], noise: F64, start: Int, end: Int) -> Spell {
  (into, out) = (steps[start], steps[end])
  weight = into.weight + out.weight
  depth = (into.size * into.weight - out.size * out.weight) / weight
  Spell { start, end, depth, variance: noise / weight }
}

// The spell of under half the points that explains the most beyond its cost, if any does.
fn clearest_spell(steps: [Step], noise: F64) -> Spell? {
  count = steps.size - 1
  var best: Spell? = none, most = 0.0
  for start in 0..count {
    for end in start + 1..=min(start + (count - 1) / 2, count) {
      tried = spell(steps, noise, start, end)
      cost = if start == 0 or end == count { one_step_cost } else { two_step_cost }
      gain = tried.depth * tried.depth / tried.variance - cost
      if gain > most {
        best = tried
        most = gain
      }
    }
  }

  best
}

// What the error in a spell's depth adds to the variance of a line's slope through the points.
fn Spell.doubt(self, points: [Point]) -> F64 {
  var all = Moments {}
  for at, point in points {
    all.add(Point { ..point, effect: if @start <= at < @end { 1.0 } else { 0.0 } })
  }

  @variance * (all.xy / all.xx).powi(2)
}

// The points are in order, and have positive weights. This is none if there are too few.
pub fn wander(points: [Point], noise: F64) -> Wander? {
  require noise > 0.0

  if points.size < least_points { return none }
  var steps = steps_of(points), path = points.list(), doubt = 0.0

  // Many thin cells make the fit look closer than it is, so the steps have a say too. But if
  // they're far noisier than the cells, most of them are real.
  step_noise = noise_in(steps).clamp(noise, roughness * noise)
  loop {
    found = clearest_spell(steps, step_noise) else break
    steps[found.start].size -= found.depth
    steps[found.end].size += found.depth
    for edit point in path[found.start..found.end] { point.effect -= found.depth }
    doubt += found.doubt(points)
  }

  var all = Moments {}
  for point in path { all.add(point) }
  misfit = all.yy - all.xy * all.xy / all.xx
  freedom = F64(path.size - 2)
  is_evident = misfit > step_noise * (freedom + (2.0 * freedom).sqrt())
  if not is_evident { return Wander { path, misfit, is_evident, noise, doubt } }

  // It may hide a late slump that's about as deep as a step's error.
  missed = spell(steps, step_noise, path.size - path.size / 3, path.size)
  Wander { path, misfit, is_evident, noise: misfit / freedom, doubt: doubt + missed.doubt(points) }
}
