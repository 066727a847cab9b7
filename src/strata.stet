// The listed segments and the pool, as they're seen when like is compared with like.
import ./curves
import ./diagonals
import ./mix { Presence, Shift }
import ./patterns { Basis }
import ./segments { Kind }
import ./triangle { Triangle }
import ./weeks { Week }

// A listed segment, or the pool. Its basis allows for the whole log's unusual weeks too.
pub data Stratum { name: Str, kind: read Kind, counts: read Triangle, basis: Basis }

// This takes the bases of its own headline and of the whole log's.
pub fn Stratum.new(name: Str, kind: Kind, counts: Triangle, own: Basis, whole: Basis) -> Stratum {
  from name, kind, counts

  fitted = diagonals.fit_segment(own.cells, own.fitted, whole.fitted.calendar)
  Stratum {
    name,
    kind,
    counts,
    basis: Basis { ..own, fitted: curves.on_one_scale(fitted, own.cells) },
  }
}

// The number of segments, listed or pooled.
pub spec fn count_segments(all: [Stratum]) -> Int {
  all.sum(stratum => if stratum.kind is :pool(pooled) { pooled.size } else { 1 })
}

fn presence(segment: Str, counts: Triangle, before: [Week], after: [Week]) -> Presence {
  Presence {
    segment,
    size: counts.users() - counts.users_in([counts.current]),
    before: counts.users_in(before),
    after: counts.users_in(after),
  }
}

// The segment, listed or pooled, whose share rose most from some cohorts to others.
pub fn largest_rise(all: [Stratum], before: [Week], after: [Week]) -> Shift {
  mix.largest_rise(all.flat_map(stratum => match stratum.kind {
    :listed => [presence(stratum.name, stratum.counts, before, after)]
    :pool(pooled) => pooled.map(one => presence(one.name, one.counts, before, after))
  }))
}
