// How two groups of users differ in their mix of segments.
import ./triangle { Share }

const least_points = 5

// One segment's users in the finished weeks, and in each group.
pub data Presence { segment: Str, size: Int, before: Int, after: Int }

// One segment's share of each group.
pub data Shift { segment: Text, before: Share, after: Share }

// A tie goes to the larger segment, and then by byte order.
pub fn largest_rise(all: [Presence]) -> Shift {
  require all.size > 0

  (before, after) = (all.sum(one => one.before), all.sum(one => one.after))
  risen = all.min_by(one => (one.before * after - one.after * before, -one.size, one.segment))
    else panic("there's a segment")
  Shift {
    segment: risen.segment,
    before: Share { active: risen.before, users: before },
    after: Share { active: risen.after, users: after },
  }
}

pub fn Shift.is_large(self) -> Bool {
  rise = @after.active * @before.users - @before.active * @after.users
  100 * rise >= least_points * @before.users * @after.users
}
