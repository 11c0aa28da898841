#!/bin/sh
# Runs large days through the built program, and checks the limits in what it prints.
set -e
policy=$(dirname "$0")/../demo/policy.json
gap=0
withdraws=0  # The chance that an event withdraws each candidate of the person's last one.

# Writes a day of events: $1 people, who each get $2 batches of $3 candidates.
write_day() {
  awk -v people="$1" -v batches="$2" -v size="$3" -v withdraws=$withdraws 'BEGIN {
    split("friends groups events growth", teams)
    for (batch = 0; batch < batches; batch++) for (person = 0; person < people; person++) {
      minute = int(batch * 1440 / batches)
      printf "{\"at\":\"2027-01-08T%02d:%02d:00+01:00\",", minute / 60, minute % 60
      printf "\"person\":\"p%d\",", person
      if (batch == 0) {
        printf "\"preferences\":{\"zone\":\"Europe/Berlin\",\"digest_at\":\"19:00\","
        printf "\"quiet_hours\":{\"from\":\"22:00\",\"until\":\"07:00\"}},"
      }
      if (withdraws && batch > 0) {
        printf "\"withdrawn\":["
        count = 0
        for (earlier = id - people * size; earlier < id - (people - 1) * size; earlier++) {
          if (rand() >= withdraws) continue
          printf "%s{\"team\":\"%s\",\"id\":\"m%d\"}", (count++ ? "," : ""), team[earlier], earlier
        }
        printf "],"
      }
      printf "\"candidates\":["
      for (i = 0; i < size; i++) {
        team[id + 0] = teams[1 + int(rand() * 4)]
        printf "%s{\"kind\":\"ordinary\",\"id\":\"m%d\",", (i ? "," : ""), id++
        printf "\"team\":\"%s\",\"topic\":\"t%d\",", team[id - 1], rand() * 9
        printf "\"value\":%d,\"expires\":\"2027-01-10T00:00:00Z\"}", rand() * 100
      }
      print "]}"
    }
  }'
}

check_day() {
  write_day "$@" > events
  "$PROGRAM" "$policy" events > out
  awk -v gap=$gap -v offered=$(($1 * $2 * $3)) '
    function fail(why) { print why; has_failed = 1; exit 1 }
    $4 != "delayed" { settled++ }
    $4 == "sent" || ($4 == "folded" && !in_digest[$1, $2, $3]++) {
      if (++interruptions[$1, $3] > 4) fail("over the limit: " $0)
      if ($2 < "07:00" || $2 >= "22:00") fail("in quiet hours: " $0)
      minute = substr($1, 9) * 1440 + substr($2, 1, 2) * 60 + substr($2, 4)
      if ($3 in latest && minute - latest[$3] < gap) fail("inside the gap: " $0)
      latest[$3] = minute
    }
    END { if (!has_failed && settled != offered) fail(settled " of " offered " were settled") }
  ' out
}

check_days() {
  check_day 5000 20 1   # many people
  check_day 1 1440 2    # one person, with an offer every minute
  check_day 1 1 100000  # one person, flooded all at once
}

check_days

gap=90
sed "s/^{/{\"paced\": true, \"gap_minutes\": $gap, /" "$policy" > paced.json
policy=paced.json
check_days

withdraws=0.5
check_day 5000 20 1
check_day 1 2 100000  # half of a flood is withdrawn at once
grep -q ': withdrawn, ' out
