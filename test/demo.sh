#!/bin/sh
# Runs the built demo on real folders: its own sheets, then a year of a crew of 500, and then that
# year with 100 dated photos for each day, against a time limit.
set -e
work=$(mktemp -d)
trap 'rm -rf "$work"' EXIT
stet build demo/main.stet -o "$work/demo"

"$work/demo" demo/sheets "$work/reports" > "$work/printed"
diff - "$work/printed" <<END
2027-03-15.csv has a bad line for Ann Lee: line 2: the wrap is TBD, and not a time such as 19:30 or 7:30 PM
2027-03-12 Ann Lee: 45 minutes short
2027-03-13 Bo Diaz: 75 minutes short
2027-03-14 Cy Park: 60 minutes short
2027-03-16 Ann Lee: couldn't be checked
END

mkdir "$work/year"
{
  echo person,call,wrap,location
  echo "Ann Lee,7:00,19:00,Vasquez Rocks"
  seq 2 500 | sed 's/.*/Extra &,7:00,19:00,Stage 4/'
} > "$work/sheet"
for month in 01 02 03 04 05 06 07 08 09 10 11 12; do
  case $month in 02) last=28 ;; 04 | 06 | 09 | 11) last=30 ;; *) last=31 ;; esac
  for day in $(seq -w 1 $last); do
    cp "$work/sheet" "$work/year/2027-$month-$day.csv"
    printf '\377' > "$work/year/2027-$month-$day.pdf"
  done
done

# These are passed over, like the PDFs. The first is sparse, and a read of the second would never end.
truncate -s 100M "$work/year/Thumbs.db"
mkfifo "$work/year/pipe"

"$work/demo" "$work/year" "$work/year-reports" > "$work/printed"
test "$(grep -c ',written,500,' "$work/year-reports/summary.csv")" = 365

# Ann is 45 minutes short on every day but the first, and the two on which the clocks change.
test "$(grep -c 'Ann Lee: 45 minutes short' "$work/printed")" = 362
grep -q '^Ann Lee,FORCED,105,615,' "$work/year-reports/turnaround-2027-03-14.csv"
grep -q '^Ann Lee,ok,,735,' "$work/year-reports/turnaround-2027-11-07.csv"

# Each of a day's 100 photos is an unreadable sheet, and they mustn't slow the search for doubt.
for sheet in "$work"/year/*.csv; do
  for photo in $(seq 100); do : > "${sheet%.csv} photo $photo.jpg"; done
done
timeout 10 "$work/demo" "$work/year" "$work/year-reports" > "$work/printed"
test "$(grep -c ',UNREADABLE,.*no .csv file has its name' "$work/year-reports/summary.csv")" = 36500
test "$(grep -c ',INCOMPLETE,500,' "$work/year-reports/summary.csv")" = 365
