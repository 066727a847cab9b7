// Sorts the users who are shown into segments, by the label of their earliest sign-up.
import ./activity { Activity, User }
import ./weeks { Week }

const most_named = 8
const blank = "(blank)"
const pool = "(other)"

data Member { segment: Str, user: read User }

fn members(activity: Activity, since: Week) -> List<Member> {
  var all = List<Member>()
  for name, user in activity.users {
    if not (user.signup is some(week) and week >= since) { continue }
    origin = activity.origins.get(name) else panic("every sign-up has a label")
    all.push(Member { segment: if origin.label.is_empty() { blank } else { origin.label }, user })
  }

  all
}

// The segments that aren't pooled, largest first. The unfinished week doesn't count toward that.
fn named(all: [Member], current: Week) -> List<Str> {
  var sizes = Map<Str, Int>()
  for member in all {
    sizes.get_or_insert(member.segment, 0) += if member.user.signup == current { 0 } else { 1 }
  }

  ranked = sizes.entry_list().sorted_by(entry => (-entry.value, entry.key)).map(entry => entry.key)
  if ranked.size <= most_named { return ranked }

  // Some analytics tools write the pool's name themselves, and it mustn't be listed twice.
  ranked[..most_named].filter(name => name != pool)
}

fn users_where(all: [Member], is_wanted: fn(Str) -> Bool) -> List<User> {
  all.filter(member => is_wanted(member.segment)).map(member => copy member.user)
}

// The users of one segment, which may be a pooled one or the pool.
pub fn users_of(activity: Activity, since: Week, current: Week, name: Str) -> List<User> {
  all = members(activity, since)
  if name == pool {
    names = named(all, current)
    if not names.has(pool) { return users_where(all, segment => not names.has(segment)) }
  }

  users_where(all, segment => segment == name)
}
