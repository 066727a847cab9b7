// Counts cells at one age with their weeks evened out, which takes a calendar and no fit.
import ./calendar { Calendar }
import ./triangle { Cohort }
import ./weeks { Week }

// One or more cells at one age, as they would have been at an ordinary turnout.
pub data Tally { users: F64 = 0.0, active: F64 = 0.0, weeks: F64 = 0.0 }

pub fn Tally.share(self) -> F64 { @active / @users }

pub fn Tally.mean_week(self) -> F64 { @weeks / @users }

// The turnout in a cohort's week at some age, if that's over and isn't left out.
pub fn turnout(cohort: Cohort, age: Int, calendar: Calendar) -> F64? {
  if age > cohort.finished.size { return none }
  week = Week(cohort.week + age)
  if calendar.is_fitted(week) { calendar.turnout(week) } else { none }
}

pub fn of_cell(cohort: Cohort, age: Int, calendar: Calendar) -> Tally? {
  factor = try turnout(cohort, age, calendar)
  users = F64(cohort.size)
  Tally { users, active: F64(cohort.finished[age - 1]) / factor, weeks: users * F64(cohort.week) }
}

pub fn of_cohorts(cohorts: [Cohort], age: Int, calendar: Calendar) -> Tally? {
  var total = Tally {}
  for cohort in cohorts {
    cell = of_cell(cohort, age, calendar) else continue
    total.users += cell.users
    total.active += cell.active
    total.weeks += cell.weeks
  }

  if total.users > 0.0 { total } else { none }
}
