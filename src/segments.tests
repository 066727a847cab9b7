import ./activity { Event }
import ./weeks { Day }

// Each user has a label and a day. Week 1 begins on day 4, and week 3 is unfinished.
fn activity_of(signups: [(Str, Day)]) -> Activity {
  var activity = Activity(20)
  for user, (label, day) in signups {
    activity.record(Event { user: "{user}", kind: :signup, day, label })
  }

  activity
}

fn one_each(labels: Str) -> List<(Str, Day)> { labels.split(' ').map(label => (label, Day(4))) }

fn names_in(signups: [(Str, Day)]) -> Text {
  split(activity_of(signups), since: 1, current: 3).map(group => group.name).join(" ")
}

fn size_of(name: Str, signups: [(Str, Day)]) -> Int {
  users_of(activity_of(signups), since: 1, current: 3, name).size
}

test "segments go by their sign-ups in the finished weeks shown, and then in byte order" {
  signups = one_each("b  z a z B") + [("old", 3), ("a", 3), ("new", 18), ("new", 18), ("b", 18)]
  expect names_in(signups) == "z (blank) B a b new"
}

test "any after the eighth are pooled, and can still be asked for" {
  signups = one_each("j i h g f e d c b a")
  expect names_in(signups) == "a b c d e f g h (other)"
  expect ["h", "j", "(other)", "k", "A", ""].map(name => size_of(name, signups))
    == [1, 1, 2, 0, 0, 0]
  expect size_of("(other)", signups[..8]) == 0
}

test "a label that spells (blank) or (other) is in that segment" {
  expect size_of("(blank)", one_each("(blank)  a")) == 2
  expect names_in(one_each("(other) a")) == "(other) a"
  expect size_of("(other)", one_each("(other) a")) == 1

  crowded = one_each("(other) a b c d e f g h")
  expect (names_in(crowded), size_of("(other)", crowded)) == ("a b c d e f g (other)", 2)
}
