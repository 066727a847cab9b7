// Sorts the users who are shown into segments, by the label of their earliest sign-up.
import ./activity { Activity, User }
import ./triangle { Triangle, is_in_cell }
import ./weeks { Week }

const most_named = 8
const blank = "(blank)"
const pool = "(other)"

pub data Group {
  name: Text,
  users: List<User>,
  labels: List<Text> = [],  // In the pool, each user's own segment.
}

// A segment that's in the pool.
pub data Pooled { name: Text, counts: Triangle }

data Member { segment: Str, user: read User }

spec fn in_cell(all: [Member], signup: Week, visit: Week) -> Int {
  all.count(member => is_in_cell(member.user, signup, visit))
}

pub spec fn Group.in_cell(self, signup: Week, visit: Week) -> Int {
  @users.count(user => is_in_cell(user, signup, visit))
}

fn members(activity: Activity, since: Week) -> List<Member> {
  claim every signup: Week, visit: Week {
    if signup >= since {
      in_cell(result, signup, visit)
        == activity.users.values().count(user => is_in_cell(user, signup, visit))
    }
  }

  var all = List<Member>()
  for name, user in activity.users {
    invariant every signup: Week, visit: Week {
      if signup >= since {
        in_cell(all, signup, visit)
            + _rest.entry_list().count(left => is_in_cell(left.value, signup, visit))
          == activity.users.values().count(one => is_in_cell(one, signup, visit))
      }
    }

    if not (user.signup is some(week) and week >= since) { continue }
    origin = activity.origins.get(name) else panic("every sign-up has a label")
    all.push(Member { segment: if origin.label.is_empty() { blank } else { origin.label }, user })
  }

  all
}

// The segments that aren't pooled, largest first. The unfinished week doesn't count toward that.
fn named(all: [Member], current: Week) -> List<Str> {
  var sizes = Map<Str, Int>()
  for member in all {
    sizes.get_or_insert(member.segment, 0) += if member.user.signup == current { 0 } else { 1 }
  }

  ranked = sizes.entry_list().sorted_by(entry => (-entry.value, entry.key)).map(entry => entry.key)
  if ranked.size <= most_named { return ranked }

  // Some analytics tools write the pool's name themselves, and it mustn't be listed twice.
  ranked[..most_named].filter(name => name != pool)
}

fn users_where(all: [Member], is_wanted: fn(Str) -> Bool) -> List<User> {
  all.filter(member => is_wanted(member.segment)).map(member => copy member.user)
}

// The named segments in order, and then the pool if anyone is left for it.
pub fn split(activity: Activity, since: Week, current: Week) -> List<Group> {
  // Nobody is lost or counted twice, in any cell.
  claim every signup: Week, visit: Week {
    if signup >= since {
      result.sum(group => group.in_cell(signup, visit))
        == activity.users.values().count(user => is_in_cell(user, signup, visit))
    }
  }

  var rest = members(activity, since), groups = List<Group>()
  for name in named(rest, current) {
    invariant every signup: Week, visit: Week {
      if signup >= since {
        groups.sum(group => group.in_cell(signup, visit)) + in_cell(rest, signup, visit)
          == activity.users.values().count(user => is_in_cell(user, signup, visit))
      }
    }

    groups.push(Group { name, users: users_where(rest, segment => segment == name) })
    rest = rest.filter(member => member.segment != name)
  }

  if not rest.is_empty() {
    labels: List<Text> = rest.map(member => "{member.segment}")
    groups.push(Group { name: pool, users: users_where(rest, _ => true), labels })
  }

  groups
}

// The segments in this group, if it's the pool.
pub fn Group.pooled(self, current: Week) -> List<Pooled> {
  places = List.filled_by(@labels.size, at => at).group_by(at => @labels[at][..])
  places.map((name, own) => {
    users = own.map(at => copy @users[at])

    // There may be a segment for each user, so the weeks before its first aren't searched.
    first = users.filter_map(user => user.signup).min() else panic("a member has signed up")
    Pooled { name, counts: triangle.count(users, first, current) }
  })
}

// The users of one segment, which may be a pooled one or the pool.
pub fn users_of(activity: Activity, since: Week, current: Week, name: Str) -> List<User> {
  if name != pool {
    return users_where(members(activity, since), segment => segment == name)
  }

  split(activity, since, current).first_where(group => group.name == pool)?.users else []
}
