// Logs with chance in them, whose mix of segments changes.
import random
import ./planted { in_a_row }
import ./sample
import ./side_by_side

data Channel {
  users: (Int, Int),  // A cohort's size, before and after the change.
  share: F64,         // Of users who are still around at W1.
  decay: F64 = 0.3,   // That falls as this power of the age.
}

data Story {
  channels: List<Channel>,
  pool: List<Channel> = [],
  is_gradual: Bool = false,  // Otherwise, the mix changes halfway.
  cohorts: Int = 14,
  // The chance that a user who's still around visits. At 1, cells err together.
  turnout: F64 = 0.75,
  gain: F64 = 1.0,  // What the change does to every channel's share.
  week_factors: Map<Int, F64> = Map(),
}

fn Story.cohort(self, channel: Channel, row: Int, edit rng: random.Rng) -> Cohort {
  is_newer = row >= @cohorts / 2
  (before, after) = channel.users
  size = if @is_gradual {
    before + (after - before) * row / (@cohorts - 1)
  } else if is_newer {
    after
  } else {
    before
  }

  share = channel.share * if is_newer { @gain } else { 1.0 }
  luck = List.filled_by(size, _ => rng.float())
  finished = List.filled_by(@cohorts - row, at => {
    around = share * F64(at + 1).pow(-channel.decay)
    visiting = @turnout * (@week_factors.get(row + at + 1) else 1.0)
    luck.count(own => own < around and rng.chance(visiting))
  })

  Cohort { week: weeks.week_of(sample.start) + row, size, finished, so_far: 0 }
}

fn Story.counted(self, channels: [Channel], edit rng: random.Rng) -> List<Triangle> {
  channels.map(channel => Triangle {
    current: weeks.week_of(sample.start) + @cohorts + 1,
    cohorts: List.filled_by(@cohorts, row => @cohort(channel, row, edit rng)),
  })
}

// The headline, and the same like for like.
fn Story.trends(self, seed: Int) -> (Trend, Trend)? {
  var rng = random.new(seed)
  listed = @counted(@channels, edit rng)
  (whole, fair) = side_by_side.judged(listed, pool: @counted(@pool, edit rng))
  (try whole.trend, try fair)
}

fn Story.verdicts(self, seed: Int) -> (Direction?, Direction?) {
  (headline, fair) = @trends(seed) else panic("users came back")
  (headline.direction, fair.direction)
}

// The number of logs in 200 whose like-for-like verdict is this one.
fn Story.logs_with(self, is_wanted: fn(Direction?) -> Bool) -> Int {
  List.filled_by(200, seed => seed).count(seed => is_wanted(@verdicts(seed).1))
}

fn channel(before: Int, after: Int, share: F64, decay: F64 = 0.3) -> Channel {
  Channel { users: (before, after), share, decay }
}

fn eight(users: fn(Int) -> (Int, Int)) -> List<Channel> {
  List.filled_by(8, at => Channel { users: users(at), share: 0.2 + 0.07 * F64(at) })
}

test "a change of mix alone gives a verdict in at most one log in twenty" {
  set_time_limit(120s)
  channels = match each(0..6) {
    0 => [channel(160, 80, 0.6), channel(40, 120, 0.25)]
    1 => [channel(400, 200, 0.6, decay: 0.1), channel(100, 300, 0.5, decay: 0.8)]
    2 => eight(at => (10 + 8 * at, 70 - 8 * at))

    // A few dozen older users are the yardstick for thousands.
    3 => [channel(200, 200, 0.5), channel(5, 500, 0.1)]
    4 => [channel(100, 100, 0.3), channel(5, 500, 0.95, decay: 0.0)]
    else => [channel(400, 100, 0.6, decay: 0.1), channel(10, 1000, 0.5, decay: 0.8)]
  }

  story = Story { channels, cohorts: 12, turnout: each(0.75, 1.0) }
  expect story.logs_with(verdict => verdict is not none) <= 10
}

test "nor does a slump that each segment is too small to show" {
  set_time_limit(120s)
  week_factors = in_a_row(each(2, 11), 4, 0.7)
  story = Story { channels: eight(_ => (12, 12)), week_factors }
  expect story.logs_with(verdict => verdict is not none) <= 10

  // That isn't just for want of evidence, since the figure is right on the whole.
  ratios = List.filled_by(50, seed => story.trends(seed)?.1.ratio else panic("users came back"))
  expect evidence.median(ratios) is some(ratio) and 0.95 < ratio < 1.05
}

test "a gain of 10% in every channel shows, though more ads turn the headline bad" {
  set_time_limit(120s)
  story = Story { channels: [channel(1600, 800, 0.6), channel(400, 1200, 0.25)], gain: 1.1 }
  verdicts = List.filled_by(20, seed => story.verdicts(seed))
  expect verdicts.all(((headline, _)) => headline == :low)
  expect verdicts.count(((_, fair)) => fair == :high) >= 18
}

test "with a steady mix, it finds a change about as often as the headline does" {
  set_time_limit(120s)
  story = Story { channels: [channel(150, 150, 0.5), channel(150, 150, 0.5)], gain: each(0.9, 1.1) }
  verdicts = List.filled_by(200, seed => story.verdicts(seed))
  headlines = verdicts.count(((headline, _)) => headline is not none)
  expect (verdicts.count(((_, fair)) => fair is not none) - headlines).abs() <= 20
}

// So many segments of each of two kinds.
fn two_kinds(count: Int, one: Channel, other: Channel) -> List<Channel> {
  List.filled(count, one) + List.filled(count, other)
}

test "a change of mix in the pool gives a verdict in at most one log in twenty" {
  set_time_limit(120s)
  pool = match each(0..5) {
    // Twelve countries, with a launch in one.
    0 => List.filled(3, channel(10, 10, 0.6)) + [channel(0, 35, 0.2)]
    1 => two_kinds(30, channel(12, 6, 0.7), channel(6, 12, 0.2))
    2 => two_kinds(5, channel(5, 100, 0.1), channel(5, 100, 0.95, decay: 0.0))

    // Their curves differ, so a gradual change bends the pool's.
    3 => two_kinds(2, channel(50, 1000, 0.6, decay: 0.0), channel(1000, 50, 0.6, decay: 1.0))
    else => two_kinds(2, channel(200, 200, 0.3, decay: 0.1), channel(0, 800, 0.9, decay: 1.2))
  }

  story = Story { channels: eight(_ => (20, 20)), pool, is_gradual: each(false, true) }
  expect story.logs_with(verdict => verdict is not none) <= 10
}

test "nor does a slump, though many pooled segments share its error" {
  set_time_limit(120s)
  pool = two_kinds(30, channel(8, 5, 0.7), channel(5, 8, 0.2))
  story = Story {
    channels: eight(_ => (12, 12)),
    pool,
    week_factors: in_a_row(each(2, 11), 4, 0.7),
  }

  expect story.logs_with(verdict => verdict is not none) <= 10
}

test "a loss of 10% shows, though the pool's mix drifts toward segments that stay" {
  set_time_limit(120s)
  pool = two_kinds(2, channel(50, 1000, 0.6, decay: 0.0), channel(1000, 50, 0.6, decay: 1.0))
  story = Story { channels: eight(_ => (20, 20)), pool, is_gradual: true, gain: 0.9 }
  expect story.logs_with(verdict => verdict == :low) >= 180
}
