// What a fit makes of each calendar week.
import ./weeks { Week }

// A week's turnout is the factor by which it moved every cohort. The last two kinds are *set
// aside*: no cohort or age is flagged on their evidence.
pub type Status =
  | ordinary         // It's fitted at a turnout of 1.
  | mildly_off(F64)  // It's fitted at its own turnout, and otherwise counts as any other week.
  | evened_out(F64)  // It's well off, and is fitted at its own turnout.
  | left_out         // It's silent or well off, and isn't fitted.

pub data Calendar {
  unusual: Map<Week, Status> = Map(),  // Any other week is ordinary.
  drift_doubt: F64 = 0.0,  // The variance that the turnouts add to the rows' drift per week.
}

pub fn leaving_out(left_out: [Week]) -> Calendar {
  Calendar { unusual: Map.of(left_out, week => (week, Status.left_out)) }
}

pub fn Calendar.status(self, week: Week) -> Status { @unusual.get(week) else :ordinary }

pub fn Calendar.is_set_aside(self, week: Week) -> Bool {
  @status(week) is :evened_out(_) | :left_out
}

pub fn Calendar.is_fitted(self, week: Week) -> Bool { @status(week) is not :left_out }

// This is 1 unless the week has a turnout of its own.
pub fn Calendar.turnout(self, week: Week) -> F64 {
  match @status(week) {
    :mildly_off(turnout) | :evened_out(turnout) => turnout
    :ordinary | :left_out => 1.0
  }
}
