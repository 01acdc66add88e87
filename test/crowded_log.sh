#!/bin/sh
# Tries to give one log more ratings than a request can hold, in the field and by an import. None
# could be erased, so the leader's screens would never load again.
. "$(dirname "$0")/server.sh"

load_screens() {
  for name in overview/of_plot logs/list observers/report download/everything; do
    call $name --json '{}'
  done
  call logs/one --json '{"id": 1}'
  call reviews/list --json '{"is_reviewed": false, "observer": null, "page": 1}'
}

call logs/add --json '{"details": {"tag": "A"}}'

# One person changes their mind up to 70,000 times, with the longest note there can be.
note=$(awk 'BEGIN { for (i = 0; i < 500; i++) printf "🌲" }')
write_call() {
  line="{\"log_id\": 1, \"tag\": \"A\", \"year\": $(date +%Y), \"rating\": $2}"
  echo "{\"seen\": $line, \"stage\": $1, \"note\": \"$note\"}" > "$3"
}
saved() { echo "{\"stage\": $1, \"date\": \"$(date +%F)\", \"note\": \"$note\"}"; }
write_call 1 null first.json
write_call 2 "$(saved 1)" 0.json
write_call 1 "$(saved 2)" 1.json
call field/rate --json @first.json
awk -v url="$URL" 'BEGIN {
  for (i = 0; i < 70000; i++) {
    printf "%surl = %s/_calls/field/rate\njson = @%d.json\n", i ? "next\n" : "", url, i % 2
    printf "header = \"Origin: %s\"\ncookie = cookies\nfail-with-body\noutput = refusal\n", url
  }
}' > corrections
curl -s --fail-early -K corrections || true
load_screens
grep -q 'too many times' refusal

# This is a file of nearly the largest size, whose tag was filled down by mistake.
awk 'BEGIN {
  print "tag,date,class,observer"
  for (i = 0; i < 200000; i++) printf "A,%d-07-01,%d,T%d\n", 1990 + i % 30, 1 + i % 7 % 5, i
}' > plot.csv
call_refused records/import_file -F 'arguments={"file": 1}' -F file=@plot.csv
grep -q 'more than 2,000 ratings' reply
load_screens
