// Puts the patterns into words.
import ./columns { AgeEffect }
import ./diagonals { WeekEffect }
import ./evidence { Direction }
import ./ranking { Age }
import ./report { Report }
import ./rows { CohortEffect }
import ./trend { Trend }
import ./triangle { Cohort }
import ./weeks

pub table Shape | low: Str      | high: Str {
  cohort        | "Weak cohort" | "Strong cohort"
  week          | "Bad week"    | "Busy week"
  age           | "Drop"        | "Bump"
}

pub fn Shape.label(self, flag: Direction) -> Str {
  if flag is :low { @low } else { @high }
}

pub data Finding { shape: Shape, flag: Direction, title: Text, detail: Text }

pub fn Finding.sentence(self) -> Text { "{@title}: {@detail}." }

// As in "12%", for both 0.88 and 1.12.
pub fn gap(ratio: F64) -> Text { "{((ratio - 1.0).abs() * 100.0).to_fixed(0)}%" }

fn finding(shape: Shape, flag: Direction, subject: Str, ratio: F64?, yardstick: Str) -> Finding {
  size = gap(ratio else panic("whatever is flagged was compared with something"))
  side = if flag is :low { "below" } else { "above" }
  Finding {
    shape,
    flag,
    title: "{shape.label(flag)} {subject}",
    detail: "{size} {side} {yardstick}",
  }
}

fn cohort_finding(effect: CohortEffect, cohort: Cohort) -> Finding? {
  claim (result is none) == (effect.flag is none)
  claim if result is some(found) { found.flag == effect.flag and found.names(cohort) }

  subject = "of {weeks.monday(cohort.week)}"
  finding(
    :cohort,
    try effect.flag,
    subject,
    effect.to_neighbors,
    "the cohorts around it, at the same ages",
  )
}

fn week_finding(effect: WeekEffect) -> Finding? {
  subject = "of {weeks.monday(effect.week)}"
  finding(:week, try effect.flag, subject, effect.ratio, "an ordinary week, across cohorts")
}

fn age_finding(effect: AgeEffect) -> Finding {
  finding(
    :age,
    effect.flag,
    "at W{effect.age}",
    effect.ratio,
    "the curve around it, across cohorts",
  )
}

spec fn Finding.names(self, cohort: Cohort) -> Bool {
  kind = if @flag is :low { "Weak" } else { "Strong" }
  @shape is :cohort and @title == "{kind} cohort of {weeks.monday(cohort.week)}"
}

pub fn list(report: Report) -> List<Finding> {
  // Whatever is called a weak or strong cohort has at least the minimum size.
  claim every found in result {
    if found.shape is :cohort
        or found.title.starts_with("Weak")
        or found.title.starts_with("Strong") {
      any cohort in report.triangle.cohorts {
        cohort.size >= report.min_size and found.names(cohort)
      }
    }
  }

  // Every cohort that's flagged is named.
  claim every effect in report.patterns.cohorts {
    if effect.flag is some(flag) {
      any found in result {
        found.flag == flag and found.names(report.triangle.cohorts[effect.row])
      }
    }
  }

  report.patterns.cohorts.filter_map(
    effect => cohort_finding(effect, report.triangle.cohorts[effect.row])
  )
    + report.patterns.weeks.filter_map(week_finding)
    + report.patterns.ages.map(age_finding)
}

fn too_early_note(cohort: Cohort, ratio: F64) -> Text {
  side = if ratio < 1.0 { "below" } else { "above" }
  "Too early to judge the cohort of {weeks.monday(cohort.week)}: its one finished week is {gap(ratio)} {side} the cohorts around it, so it's left out of the headline."
}

pub fn too_early_notes(report: Report) -> List<Text> {
  // No cohort below the minimum size is called too early to judge.
  claim before too_early_note(cohort, _) { cohort.size >= report.min_size }

  var early_ones = List<Text>()
  for effect in report.patterns.cohorts {
    if effect.too_early is some(early) and early.is_told {
      early_ones.push(too_early_note(report.triangle.cohorts[effect.row], early.to_neighbors))
    }
  }

  early_ones
}

// What's said after the findings.
pub fn notes(report: Report, rank: Age?) -> List<Text> {
  ranked = rank.map(age => ranking.lines(report, age)) else []
  too_early_notes(report) + ranked + report.caveats
}

pub const nothing_found = "No cohort, week or age stands out."

// The answer to "do newer users stay longer?", and what it rests on.
pub data Verdict { answer: Text, reason: Text }

pub fn Verdict.sentences(self) -> Text { "{@answer}. {@reason}" }

pub fn verdict(found: Trend?) -> Verdict {
  trend = found else return Verdict {
    answer: "Too little to tell whether newer users stay longer",
    reason: "That takes four finished weeks with returning users, and four cohorts of the minimum size.",
  }

  subject = "Cohorts since {weeks.monday(trend.split)}"
  measure = match trend.ratio {
    some(ratio) => {
      side = if ratio < 1.0 { "less" } else { "more" }
      "{subject} are {gap(ratio)} {side} active than older ones at the same age"
    }
    none => "{subject} have users who came back, and older ones had none at the same age"
  }

  match trend.direction {
    some(:high) => Verdict { answer: "Newer users stay longer", reason: "{measure}." }
    some(:low) => Verdict { answer: "Newer users leave sooner", reason: "{measure}." }
    none => Verdict {
      answer: "No clear difference between newer and older users",
      reason: if trend.ratio is some(ratio) and gap(ratio) == "0%" {
        "{subject} are as active as older ones at the same age."
      } else {
        "{measure}, which is too close to call."
      },
    }
  }
}
