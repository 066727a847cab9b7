// Puts the patterns into words.
import ./evidence { Direction }
import ./report { Report }
import ./trend { Trend }
import ./weeks

pub table Shape | low: Str      | high: Str {
  cohort        | "Weak cohort" | "Strong cohort"
  week          | "Bad week"    | "Busy week"
  age           | "Drop"        | "Bump"
}

pub fn Shape.label(self, flag: Direction) -> Str {
  if flag is :low { @low } else { @high }
}

pub data Finding { shape: Shape, flag: Direction, title: Text, detail: Text }

// As in "12%", for both 0.88 and 1.12.
pub fn gap(ratio: F64) -> Text { "{((ratio - 1.0).abs() * 100.0).to_fixed(0)}%" }

fn finding(shape: Shape, flag: Direction, subject: Str, ratio: F64?, yardstick: Str) -> Finding {
  size = gap(ratio else panic("whatever is flagged was compared with something"))
  side = if flag is :low { "below" } else { "above" }
  Finding {
    shape,
    flag,
    title: "{shape.label(flag)} {subject}",
    detail: "{size} {side} {yardstick}",
  }
}

pub fn list(report: Report) -> List<Finding> {
  var all = List<Finding>()
  for effect in report.patterns.cohorts {
    flag = effect.flag else continue
    monday = weeks.monday(report.triangle.cohorts[effect.row].week)
    all.push(
      finding(
        :cohort,
        flag,
        "of {monday}",
        effect.to_neighbors,
        "the cohorts around it, at the same ages",
      )
    )
  }

  for effect in report.patterns.weeks {
    flag = effect.flag else continue
    monday = weeks.monday(effect.week)
    all.push(finding(:week, flag, "of {monday}", effect.ratio, "an ordinary week, across cohorts"))
  }

  for effect in report.patterns.ages {
    all.push(
      finding(
        :age,
        effect.flag,
        "at W{effect.age}",
        effect.ratio,
        "the curve around it, across cohorts",
      )
    )
  }

  all
}

pub const nothing_found = "No cohort, week or age stands out."

// The answer to "do newer users stay longer?", and what it rests on.
pub data Verdict { answer: Text, reason: Text }

pub fn verdict(found: Trend?) -> Verdict {
  trend = found else return Verdict {
    answer: "Too little to tell whether newer users stay longer",
    reason: "That takes four finished weeks with returning users, and four cohorts of the minimum size.",
  }

  side = if trend.ratio < 1.0 { "less" } else { "more" }
  subject = "Cohorts since {weeks.monday(trend.split)}"
  measure = "{subject} are {gap(trend.ratio)} {side} active than older ones at the same age"
  match trend.direction {
    some(:high) => Verdict { answer: "Newer users stay longer", reason: "{measure}." }
    some(:low) => Verdict { answer: "Newer users leave sooner", reason: "{measure}." }
    none => Verdict {
      answer: "No clear difference between newer and older users",
      reason: if gap(trend.ratio) == "0%" {
        "{subject} are as active as older ones at the same age."
      } else {
        "{measure}, which is too close to call."
      },
    }
  }
}
