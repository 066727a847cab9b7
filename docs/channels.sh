#!/bin/sh
# Prints the log for README.md's example of segments. From the sixth cohort on, most users come from
# ads, and the users of both channels are 40% more active.
awk '
  function cohort(channel, start, users, percent,    user, week, name) {
    for (user = 0; user < users; user++) {
      name = channel "-" start "-" user
      print name ",signup,2025-" monday[start] "," channel
      if (100 * user >= percent * users) continue
      for (week = start + 1; week <= weeks; week++) print name ",visit,2025-" monday[week] ","
    }
  }

  BEGIN {
    weeks = split("01-06 01-13 01-20 01-27 02-03 02-10 02-17 02-24 03-03 03-10 03-17", monday, " ")
    print "user,event,time,channel"
    for (start = 1; start <= 5; start++) { cohort("organic", start, 150, 60); cohort("ads", start, 100, 20) }
    for (start = 6; start <= 10; start++) { cohort("organic", start, 50, 84); cohort("ads", start, 300, 28) }
  }'
