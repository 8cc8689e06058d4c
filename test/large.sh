#!/bin/sh
# Plans a large department through a shortage. To time other sizes by hand, pass the weeks, the
# magnets, the experiments and the liters that arrive each week.
set -eu
scratch=$(mktemp -d)
trap 'rm -rf "$scratch"' EXIT
cd "$scratch"

awk -v weeks="${1:-12}" -v magnets="${2:-30}" -v experiments="${3:-30}" -v weekly="${4:-350}" '
BEGIN {
  printf "{\"weeks\": %d, \"store\": {\"level\": 100, \"boil_off\": 3},\n", weeks
  print "\"transfer\": {\"loss_per_fill\": 2, \"loss_percent\": 5},"
  print "\"liquefier\": {\"delay_days\": 5, \"daily_limit\": 40, \"yield_percent\": 95},"
  print "\"deliveries\": ["
  for (i = 0; i < weeks; i++) printf "%s{\"day\": %d, \"liters\": %d}\n", i ? "," : "", 7 * i + 1, weekly
  print "], \"labs\": ["
  for (i = 0; i < 10; i++) printf "%s{\"name\": \"lab%d\", \"recovery_percent\": %d}\n", i ? "," : "", i, 50 + 5 * i
  print "], \"instruments\": ["
  for (i = 0; i < magnets + experiments; i++) {
    role = "\"magnet\""
    if (i >= magnets) role = sprintf("{\"experiment\": {\"start_day\": %d, \"days\": %d}}", 1 + i % 14, 5 + i % 9)
    printf "%s{\"name\": \"i%d\", \"lab\": \"lab%d\", \"role\": %s,", i ? "," : "", i, i % 10, role
    printf " \"capacity\": 120, \"level\": %d, \"minimum\": 20,", 25 + i * 37 % 90
    printf " \"boil_off\": %d, \"cooldown\": %d}\n", 1 + i * 5 % 7, 80 + i * 131 % 500
  }
  print "]}"
}' > in

"$PROGRAM" in > out
head -n 3 out
grep -q '^Closing' out
