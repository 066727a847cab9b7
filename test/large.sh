#!/bin/sh
# Runs a long log and a crowded one through the built program, and checks what it finds in them.
set -eu

# Two years of cohorts, and one stray sign-up that adds thousands of columns.
"$PROGRAM" sample --weeks 104 --users 1000 > long.csv
echo 'stray,signup,1970-01-01' >> long.csv
"$PROGRAM" svg long.csv -o long.svg
grep -q '>Weak cohort of 2025-08-11<' long.svg
grep -q '>Bad week of 2026-05-25<' long.svg
test "$(tail -n 1 long.svg)" = '</svg>'

# Ranking adds two lines, and the stray is too small a cohort to be in them.
"$PROGRAM" svg long.csv --rank 4 -o ranked.svg
test "$(grep -o '>[BW][a-z]*st at W4: cohort of 202' ranked.svg | wc -l)" = 2
grep -q '>Worst at W4: cohort of 2025-08-11, ' ranked.svg

# About half a million users, through a pipe. At this size, the sample's tiny strong cohort has some
# 400 users, so it is judged.
"$PROGRAM" sample --weeks 26 --users 20000 | "$PROGRAM" table > table.txt
tail -n 5 table.txt | cut -d : -f 1 | cut -d . -f 1 > found
cat > expected <<END
Newer users stay longer
Weak cohort of 2025-02-24
Strong cohort of 2025-04-07
Bad week of 2025-05-12
Drop at W6
END
diff expected found

# The same users, split by the last digit of their names. The mix has nothing to do with how they
# behave, so the verdict is the headline's.
"$PROGRAM" sample --weeks 26 --users 20000 | sed -E '1s/$/,digit/; 2,$s/^[^,]*(.),.*/&,\1/' > split.csv
"$PROGRAM" table split.csv --by digit > split.txt
head -n "$(wc -l < table.txt)" split.txt | cmp - table.txt
grep -q '^Like for like: Newer users stay longer' split.txt
grep -q '^(other): Bad week of 2025-05-12' split.txt

# Everyone is a segment, so nearly all are pooled.
"$PROGRAM" svg long.csv --by user -o long.svg
grep -q '>(other): Weak cohort of 2025-08-11' long.svg

# A year of 600,000 users takes under ten seconds, with 200 segments, some thousands that are just
# large enough to compare, or one for each user.
"$PROGRAM" sample --weeks 52 --users 11500 | awk '
  NR == 1 { print $0 ",country,town"; next }
  /,signup,/ { users++; print $0 ",c" users % 200 ",t" users % 7000; next }
  { print $0 ",," }' > year.csv
for column in country town user; do
  timeout 10 "$PROGRAM" table year.csv --by $column > $column.txt
done
grep -q '^Like for like: Newer users stay longer' country.txt
grep -q '^Like for like: Newer users stay longer' town.txt
grep -q '^Not compared: .*, 600,172 pooled segments\.$' user.txt
test "$(cat country.txt user.txt | grep -c '^Like for like\|^Not compared')" = 2
