// Helpers for tests that read what was found in a planted log.
import ./evidence { Direction }
import ./patterns { Patterns }
import ./planted
import ./trend { Trend }

// Each finding's shape, its number in a plan, and its direction.
pub fn flags(found: Patterns) -> List<(Text, Int, Direction)> {
  var all = List<(Text, Int, Direction)>()
  for effect in found.cohorts {
    if effect.flag is some(flag) { all.push(("cohort", effect.row, flag)) }
    if effect.too_early is some(early) and early.is_told {
      all.push(("too early", effect.row, if early.to_neighbors < 1.0 { :low } else { :high }))
    }
  }

  for effect in found.weeks {
    if effect.flag is some(flag) { all.push(("week", planted.number(effect.week), flag)) }
  }

  for effect in found.ages { all.push(("age", effect.age, effect.flag)) }
  all
}

pub fn flagged(found: Patterns, shape: Str) -> List<Int> {
  flags(found).filter(flag => flag.0 == shape).map(flag => flag.1)
}

// The named cohorts, with each one's activity as a percentage of those around it.
pub fn named(found: Patterns) -> List<(Int, Text)> {
  found.cohorts.filter(effect => effect.flag is not none).map(effect => {
    (effect.row, (100.0 * (effect.to_neighbors else panic("it was compared"))).to_fixed(0))
  })
}

pub fn headline(found: Patterns) -> Trend { found.trend else panic("there's a headline") }

pub fn figure(trend: Trend) -> F64 { trend.ratio else panic("the older half had active users") }
