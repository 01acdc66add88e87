#!/bin/sh
# Imports three files of nearly the largest size into the built server, and loads each screen's data.
. "$(dirname "$0")/server.sh"

# Each has 6,000 logs with 30 years each. A log gains a class every six years, and has one rating
# that's far too fresh.
write_plot() {
  awk -v letter="$1" 'BEGIN {
    print "tag,date,class,observer"
    for (tag = 1; tag <= 6000; tag++)
      for (age = 0; age < 30; age++)
        printf "%s%d,%d-07-01,%d,Crew %d\n", letter, tag, 1990 + age, age == 20 ? 1 : 1 + age / 6, (tag + age) % 40
  }' > plot.csv
}

for letter in A B C; do
  write_plot $letter
  call records/import_file -F 'arguments={"file": 1}' -F file=@plot.csv
  grep -q '"ratings":180000,' reply
done
call records/preview -F 'arguments={"file": 1}' -F file=@plot.csv
grep -q '"repeats":180000,' reply
call overview/of_plot --json '{}'
grep -q '"set_aside":18000,' reply
call overview/rated_in --json '{"year": 2019}'
[ "$(grep -o '[0-9][0-9]*' reply | wc -l)" -eq 18000 ]
call overview/rated_in --json '{"year": 2020}'
grep -qF '[]' reply
call reviews/list --json '{"is_reviewed": false, "observer": null, "page": 1}'
grep -q '"open":18000,' reply
for name in logs/list observers/report visits/ask_for_unrated field/sheet download/everything; do
  call $name --json '{}'
done
