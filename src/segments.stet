// Sorts the users who are shown into segments, by the label of their earliest sign-up.
import ./activity { Activity, User }
import ./triangle { Triangle, is_in_cell }
import ./weeks { Week }

const most_named = 8
const blank = "(blank)"
const pool = "(other)"

// A user who's shown, and the segment that they're in.
pub data Member { segment: Str, user: read User }

// The users of a listed segment, or of the pool.
pub data Group { name: Text, members: List<Member>, is_pool: Bool }

// A segment that's in the pool.
pub data Pooled { name: Text, counts: Triangle }

// What a row in the list of segments stands for.
pub type Kind = listed | pool(List<Pooled>)

spec fn in_cell(all: [Member], signup: Week, visit: Week) -> Int {
  all.count(member => is_in_cell(member.user, signup, visit))
}

pub spec fn Group.in_cell(self, signup: Week, visit: Week) -> Int {
  @members.count(member => is_in_cell(member.user, signup, visit))
}

fn members(activity: Activity, since: Week) -> List<Member> {
  claim every signup: Week, visit: Week {
    if signup >= since {
      in_cell(result, signup, visit)
        == activity.users.values().count(user => is_in_cell(user, signup, visit))
    }
  }

  var all = List<Member>()
  for name, user in activity.users {
    invariant every signup: Week, visit: Week {
      if signup >= since {
        in_cell(all, signup, visit)
            + _rest.entry_list().count(left => is_in_cell(left.value, signup, visit))
          == activity.users.values().count(one => is_in_cell(one, signup, visit))
      }
    }

    if not (user.signup is some(week) and week >= since) { continue }
    origin = activity.origins.get(name) else panic("every sign-up has a label")
    all.push(Member { segment: if origin.label.is_empty() { blank } else { origin.label }, user })
  }

  all
}

// The segments that aren't pooled, largest first. The unfinished week doesn't count toward that.
fn named(all: [Member], current: Week) -> List<Str> {
  var sizes = Map<Str, Int>()
  for member in all {
    sizes.get_or_insert(member.segment, 0) += if member.user.signup == current { 0 } else { 1 }
  }

  ranked = sizes.entry_list().sorted_by(entry => (-entry.value, entry.key)).map(entry => entry.key)
  if ranked.size <= most_named { return ranked }

  // Some analytics tools write the pool's name themselves, and it mustn't be listed twice.
  ranked[..most_named].filter(name => name != pool)
}

// The named segments in order, and then the pool if anyone is left for it.
pub fn split(activity: Activity, since: Week, current: Week) -> List<Group> {
  // Nobody is lost or counted twice, in any cell.
  claim every signup: Week, visit: Week {
    if signup >= since {
      result.sum(group => group.in_cell(signup, visit))
        == activity.users.values().count(user => is_in_cell(user, signup, visit))
    }
  }

  var rest = members(activity, since), groups = List<Group>()
  for name in named(rest, current) {
    invariant every signup: Week, visit: Week {
      if signup >= since {
        groups.sum(group => group.in_cell(signup, visit)) + in_cell(rest, signup, visit)
          == activity.users.values().count(user => is_in_cell(user, signup, visit))
      }
    }

    own = rest.filter(member => member.segment == name)
    groups.push(Group { name, members: own, is_pool: false })
    rest = rest.filter(member => member.segment != name)
  }

  if not rest.is_empty() {
    groups.push(Group { name: pool, members: rest, is_pool: true })
  }

  groups
}

fn users_among(all: [Member]) -> List<User> { all.map(member => copy member.user) }

pub fn Group.users(self) -> List<User> {
  claim every signup: Week, visit: Week {
    result.count(user => is_in_cell(user, signup, visit)) == @in_cell(signup, visit)
  }

  users_among(@members)
}

// Each segment in the pool is counted apart.
pub fn Group.kind(self, current: Week) -> Kind {
  if not @is_pool { return :listed }
  :pool(@members.group_by(member => member.segment).map((name, own) => {
    users = users_among(own)

    // There may be a segment for each user, so the weeks before its first aren't searched.
    first = users.filter_map(user => user.signup).min() else panic("a member has signed up")
    Pooled { name, counts: triangle.count(users, first, current) }
  }))
}

// The users of one segment, which may be a pooled one or the pool.
pub fn users_of(activity: Activity, since: Week, current: Week, name: Str) -> List<User> {
  if name != pool {
    return users_among(members(activity, since).filter(member => member.segment == name))
  }

  split(activity, since, current).first_where(group => group.name == pool)?.users() else []
}
