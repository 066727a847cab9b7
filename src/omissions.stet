// What a report leaves out, in numbers and in words.
import ./activity { Activity, User }
import ./weeks { Day, Week }

pub data Omissions {
  late_events: Int,     // They're dated after the cutoff.
  strangers: Int,       // Visitors with no sign-up.
  older_users: Int,     // They signed up before the first week shown.
  early_visitors: Int,  // They have a visit from before their sign-up week.
}

pub spec fn Omissions.is_counted(self, activity: Activity, since: Week) -> Bool {
  users = activity.users.values()
  @late_events == activity.events.count(event => event.day > activity.cutoff)
    and @strangers == users.count(user => user.signup is none)
    and @older_users == users.count(user => user.signup is some(week) and week < since)
    and @early_visitors == users.count(user => {
      user.signup is some(week) and any visit in user.visits { visit < week }
    })
}

fn visited_before_signup(user: User) -> Bool {
  user.signup is some(signup) and user.visits.any(visit => visit < signup)
}

pub fn count(late_events: Int, users: [User], since: Week) -> Omissions {
  Omissions {
    late_events,
    strangers: users.count(user => user.signup is none),
    older_users: users.count(user => user.signup is some(week) and week < since),
    early_visitors: users.count(visited_before_signup),
  }
}

spec fn mentions(sentences: [Text], count: Int, noun: Str) -> Bool {
  count <= 0 or any sentence in sentences { sentence.contains(count.with_noun(noun)) }
}

// Each count that isn't 0 is in one of the sentences.
pub spec fn Omissions.is_told_in(self, sentences: [Text]) -> Bool {
  mentions(sentences, @late_events, "event")
    and mentions(sentences, @strangers, "visitor")
    and mentions(sentences, @older_users, "user")
    and mentions(sentences, @early_visitors, "user")
}

pub fn Omissions.sentences(self, cutoff: Day, since: Week) -> List<Text> {
  claim @is_told_in(result)

  var sentences = List<Text>()
  if @late_events > 0 {
    events = @late_events.with_noun("event", "events")
    sentences.push("Left out: {events} dated after {weeks.date_of(cutoff)}.")
  }

  if @strangers > 0 {
    sentences.push("Left out: {@strangers.with_noun("visitor", "visitors")} with no sign-up.")
  }

  if @older_users > 0 {
    who = @older_users.with_noun("user", "users")
    sentences.push("Left out: {who} who signed up before {weeks.monday(since)}.")
  }

  if @early_visitors > 0 {
    who = @early_visitors.with_noun("user", "users")
    sentences.push("Left out: visits by {who} from before their sign-up week.")
  }

  sentences
}
