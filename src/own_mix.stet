// Finds the weak or strong cohorts that are ordinary for their own mix of segments. Each segment's
// users in such a cohort are compared with that segment's in the cohorts around it.
import ./calendar { Calendar }
import ./evidence { median }
import ./mix { Shift }
import ./patterns { Basis }
import ./report { Report }
import ./rows
import ./strata { Stratum }
import ./tallies
import ./triangle { Triangle }
import ./weeks { Week }

// The median of cohorts with fewer active users than this is too coarse, and is often 0.
const least_active_for_median = 5.0

// A weak or strong cohort that's ordinary for its mix, and the shift to it from the other cohorts.
pub data Explained { week: Week, shift: Shift }

// One segment in one of the cohorts around: its level, and the most active users in a cell of it.
data Peer { level: F64, most_active: F64 }

// Their median, or their mean if most are too thin for that.
fn typical_level(peers: [Peer]) -> F64? {
  levels = peers.map(peer => peer.level)
  is_thin = peers.count(peer => peer.most_active < least_active_for_median) * 2 > peers.size
  if is_thin { levels.sum() / F64(levels.size) } else { median(levels) }
}

// One segment's users in a cohort, and their activity beside what's expected from the cohorts
// around it.
data Part { users: Int, observed: F64, expected: F64 }

// A listed segment goes by its row effects, however small its cohorts are. This is none if it has
// no week to go by in that cohort, or in those around it.
fn listed_part(counts: Triangle, basis: Basis, cohort: Week, around: [Week]) -> Part? {
  fitted = basis.fitted
  by_signup = basis.cells.group_by(cell => Week(cell.week - cell.age))
  peer_rows = around
    .filter_map(week => copy try by_signup.get(week))
    .filter(row => row.any(cell => fitted.calendar.is_fitted(cell.week)))
  peers = peer_rows.map(row => Peer {
    level: fitted.rows[row[0].row].factor,
    most_active: row.map(cell => cell.active).max() else panic("a row has a cell"),
  })

  level = try typical_level(peers)
  typical = peer_rows[try peers.find_min_by(peer => (peer.level - level).abs())]
  own = fitted.moved_to(typical[0].curve, try by_signup.get(cohort))
  if not own.any(cell => fitted.calendar.is_fitted(cell.week)) { return none }

  found = rows.compare_whole(own, fitted, level)
  Part { users: counts.users_in([cohort]), observed: found.observed, expected: found.expected }
}

// A pooled segment has no curve of its own, and may not be on the pool's, so it goes by its shares,
// age by age.
fn pooled_part(counts: Triangle, calendar: Calendar, cohort: Week, around: [Week]) -> Part? {
  own = try counts.cohorts.first_where(one => one.week == cohort)
  others = counts.cohorts.filter(one => around.has(one.week))
  var ages = List<Part>()
  for at, active in own.finished {
    turnout = tallies.turnout(own, at + 1, calendar) else continue
    peers = others.filter_map(other => {
      cell = try tallies.of_cell(other, at + 1, calendar)
      Peer { level: cell.share(), most_active: cell.active }
    })

    share = typical_level(peers) else continue
    ages.push(Part {
      users: own.size,
      observed: F64(active),
      expected: F64(own.size) * share * turnout,
    })
  }

  if ages.is_empty() { return none }
  Part {
    users: own.size,
    observed: ages.sum(age => age.observed),
    expected: ages.sum(age => age.expected),
  }
}

// Each segment's part in a cohort, unless the cohorts around it lack that segment.
fn parts_of(stratum: Stratum, cohort: Week, around: [Week]) -> List<Part> {
  match stratum.kind {
    :listed => [listed_part(stratum.counts, stratum.basis, cohort, around) else return []]
    :pool(pooled) => {
      calendar = stratum.basis.fitted.calendar
      pooled.filter_map(one => pooled_part(one.counts, calendar, cohort, around))
    }
  }
}

// Whether a cohort, whose activity is `ratio` times that of the cohorts around it, is under a third
// as far off them like for like. It takes the minimum size of its users to tell.
fn is_ordinary_for_mix(ratio: F64, parts: [Part], min_size: Int) -> Bool {
  if parts.sum(part => part.users) < min_size { return false }
  (observed, expected) = (parts.sum(part => part.observed), parts.sum(part => part.expected))
  observed == expected or 3.0 * (observed - expected).abs() < (ratio - 1.0).abs() * expected
}

pub fn explain(whole: Report, all: [Stratum]) -> List<Explained> {
  cohorts = whole.triangle.finished_part().cohorts.map(cohort => cohort.week)
  var explained = List<Explained>()
  for effect in whole.patterns.cohorts {
    if effect.flag is none { continue }
    week = cohorts[effect.row]
    ratio = effect.to_neighbors else panic("whatever is flagged was compared with something")
    around = effect.neighbors.map(row => cohorts[row])
    parts = all.flat_map(stratum => parts_of(stratum, week, around))
    if is_ordinary_for_mix(ratio, parts, whole.min_size) {
      others = cohorts.filter(other => other != week)
      explained.push(Explained { week, shift: strata.largest_rise(all, others, [week]) })
    }
  }

  explained
}
