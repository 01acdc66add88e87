#!/bin/sh
# Enters and withdraws the largest paper sheets in a plot of 3,000 logs, on the built server.
. "$(dirname "$0")/server.sh"

# Takes the first log, the number of ratings, and what each note has 500 of.
write_sheet() {
  piece=$3 awk -v first="$1" -v count="$2" -v day="$(date +%Y)-01-01" 'BEGIN {
    for (i = 0; i < 500; i++) note = note ENVIRON["piece"]
    printf "{\"day\": \"%s\", \"lines\": [", day
    for (id = first; id < first + count; id++) {
      printf "%s{\"log_id\": %d, \"tag\": \"A%019d\", ", id == first ? "" : ",", id, id
      printf "\"stage\": 3, \"note\": \"%s\"}", note
    }
    print "]}"
  }' > sheet.json
}

awk 'BEGIN { print "tag"; for (id = 1; id <= 3000; id++) printf "A%019d\n", id }' > plot.csv
call records/import_file -F 'arguments={"file": 1}' -F file=@plot.csv

write_sheet 1 501 🌲
call_refused field/enter_sheet --json @sheet.json
grep -q 'at most 500 ratings' reply
write_sheet 1 500 🌲
call field/enter_sheet --json @sheet.json

# Sending it again saves nothing, and the refusal has room for every tag.
call_refused field/enter_sheet --json @sheet.json
[ "$(grep -o 'A[0-9]\{19\}' reply | sort -u | wc -l)" -eq 500 ]

# A control character is the longest that a page sends, since JSON spells it out.
write_sheet 501 500 '\u0001'
call field/enter_sheet --json @sheet.json
call field/sheet --json '{}'
call overview/of_plot --json '{}'
grep -q '"ratings":1000,' reply

call field/entered_sheets --json '{}'
[ "$(grep -o '"counting":500' reply | wc -l)" -eq 2 ]
newest=$(grep -o '"id":\[[^]]*\]' reply | head -n 1)
call field/withdraw_sheet --json "{$newest}"
call overview/of_plot --json '{}'
grep -q '"ratings":500,' reply
