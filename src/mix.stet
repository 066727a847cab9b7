// How two groups of users differ in their mix of segments.
import ./triangle { Share }

const least_points = 5

// One segment's share of each group.
pub data Shift { segment: Int, before: Share, after: Share }

// Each list has a group's users by segment. A tie goes to the earlier segment.
pub fn largest_rise(before: [Int], after: [Int]) -> Shift {
  require before.size == after.size and before.size > 0

  (all_before, all_after) = (before.sum(), after.sum())
  rises = List.filled_by(before.size, at => after[at] * all_before - before[at] * all_after)
  segment = rises.find_max_by(rise => rise) else panic("there's a segment")
  Shift {
    segment,
    before: Share { active: before[segment], users: all_before },
    after: Share { active: after[segment], users: all_after },
  }
}

pub fn Shift.is_large(self) -> Bool {
  rise = @after.active * @before.users - @before.active * @after.users
  100 * rise >= least_points * @before.users * @after.users
}

expect largest_rise([60, 30, 10], [80, 80, 40]).segment == 1
expect largest_rise([60, 30, 10], [80, 79, 41]).segment == 2
expect largest_rise([800, 200], [750, 250]).is_large()
expect not largest_rise([800, 200], [751, 249]).is_large()
