// Tells a steady drift in the calendar weeks' effects from the spells of weeks that depart from it.
//
// A late slump looks much like a drift downward, and any drift is credited to the cohorts. So this
// tries many readings of which weeks are ordinary, and keeps the one that explains the most with
// the fewest jumps.
part wander

import ./evidence { median }

// Any two weeks lie on a line, so it takes three that agree to say that another is off.
pub const least_weeks = 4

// What a spell has to explain, in squared standard errors: so much for its depth, and so much for
// each jump into or out of it. In simulated logs, more misses faint slumps and less invents them.
const spell_cost = 2.0
const jump_cost = 3.5

// In a long log, a spell is only tried between this many of the largest jumps.
const most_jumps = 24

// The number of the spell that ordinary weeks are in.
const ordinary = 0

// A week's log effect. Chance gives it a variance of the log's `noise` over its weight.
pub data Point { diagonal: Int, effect: F64, weight: F64 }

pub data Line { intercept: F64, slope: F64 }

pub fn Line.at(self, x: F64) -> F64 { @intercept + @slope * x }

pub data Drift {
  line: Line,
  departures: List<Point>,
  // How much more its slope's variance is than if every week were known to be ordinary.
  doubt: F64,
}

pub fn Point.offset_from(self, line: Line) -> F64 { @effect - line.at(F64(@diagonal)) }

// Weighted means, and the sums of squares and products about them.
data Moments {
  weight: F64 = 0.0,
  x: F64 = 0.0,
  y: F64 = 0.0,
  xx: F64 = 0.0,
  xy: F64 = 0.0,
  yy: F64 = 0.0,
}

fn Moments.add(edit self, point: Point) {
  (dx, dy) = (F64(point.diagonal) - @x, point.effect - @y)
  part = point.weight / (@weight + point.weight)
  @xx += @weight * part * dx * dx
  @xy += @weight * part * dx * dy
  @yy += @weight * part * dy * dy
  @x += part * dx
  @y += part * dy
  @weight += point.weight
}

data Reading {
  spells: List<Int>,  // The spell that each point is in.
  line: Line,         // Through the ordinary weeks. Each spell lies on a line parallel to it.
  slope_variance: F64,
  cost: F64,  // −2 ln of its likelihood, plus the cost of its spells and jumps.
}

fn reading(points: [Point], noise: F64, take spells: List<Int>) -> Reading {
  var groups = List<Moments>(), jumps = 0
  for at, spell in spells {
    groups.grow_to(spell + 1, Moments {})
    groups[spell].add(points[at])
    if at > 0 and spell != spells[at - 1] { jumps += 1 }
  }

  (xx, xy) = (groups.sum(group => group.xx), groups.sum(group => group.xy))
  slope = xy / xx
  misfit = groups.sum(group => group.yy) - slope * xy

  // Ordinary weeks may differ by more than chance explains, and a spell has to stand out from that.
  freedom = F64(points.size - 2)
  scatter = max(noise, misfit / freedom)
  depths = groups.count(group => group.weight > 0.0)
  complexity = spell_cost * F64(depths) + jump_cost * F64(jumps)
  Reading {
    spells,
    line: Line { slope, intercept: groups[ordinary].y - slope * groups[ordinary].x },
    slope_variance: scatter / xx,
    cost: misfit / scatter + freedom * scatter.ln() + complexity,
  }
}

// The places among these points at which a spell may begin or end, in order.
fn edges(points: [Point], line: Line) -> List<Int> {
  largest_first = List.filled_by(points.size - 1, at => at + 1).sorted_by(at => {
    (before, after) = (points[at - 1], points[at])
    jump = after.offset_from(line) - before.offset_from(line)
    -jump * jump / (1.0 / before.weight + 1.0 / after.weight)
  })

  (largest_first.first_items(most_jumps) + [0, points.size]).sorted()
}

// The readings with one spell fewer or one more. Most weeks have to stay ordinary in each.
fn rivals(points: [Point], noise: F64, current: Reading) -> List<Reading> {
  var all = List<Reading>()
  for gone in Set.of(current.spells) {
    if gone == ordinary { continue }
    spells = current.spells.map(spell => if spell == gone { ordinary } else { spell })
    all.push(reading(points, noise, spells))
  }

  free = List.filled_by(points.size, at => at).filter(at => current.spells[at] == ordinary)
  places = edges(free.map(at => points[at]), current.line)
  added = (current.spells.max() else ordinary) + 1
  for number, start in places {
    for end in places[number + 1..] {
      if (free.size - (end - start)) * 2 <= points.size { break }
      var spells = copy current.spells
      for at in free[start..end] { spells[at] = added }
      all.push(reading(points, noise, spells))
    }
  }

  all
}

fn improved(points: [Point], noise: F64, take start: Reading) -> Reading {
  var best = start
  loop {
    others = rivals(points, noise, best)
    cheapest = others.min_by(other => other.cost) else return best
    if not (cheapest.cost < best.cost) { return best }
    best = cheapest
  }
}

// The line that most of the points lie on, by repeated medians.
fn median_line(points: [Point]) -> Line? {
  slopes = points.filter_map(point => {
    others = points.filter(other => other.diagonal != point.diagonal)
    median(
      others.map(other => (other.effect - point.effect) / F64(other.diagonal - point.diagonal))
    )
  })

  slope = try median(slopes)
  intercept = try median(points.map(point => point.effect - slope * F64(point.diagonal)))
  Line { intercept, slope }
}

// Many scattered spells hide one another, so the search also starts from one for each week that's
// over two standard errors off the line that most weeks lie on.
fn scattered_spells(points: [Point], noise: F64) -> List<Int> {
  line = median_line(points) else panic("there are several weeks")
  scores = points.map(point => point.offset_from(line).abs() * (point.weight / noise).sqrt())
  furthest = List.filled_by(points.size, at => at).sorted_by(at => -scores[at])
  var spells = List.filled(points.size, ordinary)
  for rank, at in furthest.first_items((points.size - 1) / 2) {
    if scores[at] > 2.0 { spells[at] = rank + 1 }
  }

  spells
}

// The points are in order, and have positive weights. This is none if there are too few.
pub fn find(points: [Point], noise: F64) -> Drift? {
  require noise > 0.0

  if points.size < least_weeks { return none }
  calm = reading(points, noise, List.filled(points.size, ordinary))
  starts = [calm, reading(points, noise, scattered_spells(points, noise))]
  found = starts.map(start => improved(points, noise, start))
  best = found.min_by(one => one.cost) else panic("there are two starts")

  // A faint slump can't be told from none, so the slope is also as unsure as the likely readings
  // are far apart.
  var odds = 1.0, spread = 0.0
  for rival in rivals(points, noise, best) {
    likelihood = ((best.cost - rival.cost) / 2.0).exp()
    odds += likelihood
    spread += likelihood * (rival.line.slope - best.line.slope).powi(2)
  }

  var all = Moments {}, departures = List<Point>()
  for at, point in points {
    all.add(point)
    if best.spells[at] != ordinary { departures.push(point) }
  }

  Drift { line: best.line, departures, doubt: best.slope_variance - noise / all.xx + spread / odds }
}
