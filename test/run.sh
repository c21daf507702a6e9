#!/bin/sh
# Runs the built program, $PROGRAM, on the example, on a large workshop and on very deep input.
set -eu
examples=$(dirname "$0")/../examples

"$PROGRAM" "$examples/officina.json" > sheet
diff "$examples/officina.txt" sheet

# 300 repairs each need a cam or a whole group head, and 100 complete donors have two heads each.
# Jobs pay 100 and more. Even donors are worth 150, and odd ones more than any two jobs pay.
awk 'BEGIN {
  fits = "\"fits\": [{\"model\": \"E61\", \"from\": 1961, \"to\": 1974}]"
  head = "{\"number\": \"G\", \"pieces\": [{\"number\": \"C\"}]}"
  printf "{\"catalog\": [{\"number\": \"G\", \"kind\": \"group\", %s},", fits
  printf "{\"number\": \"C\", \"kind\": \"cam\", %s}], \"repairs\": [", fits
  for (i = 0; i < 300; i++) {
    printf "%s{\"id\": \"R%d\", \"serial\": \"S%d\", \"model\": \"E61\", \"year\": 1970,", i ? "," : "", i, i
    printf "\"needs\": [\"%s\"], \"warranty\": false, \"price\": %d}", i % 2 ? "cam" : "group", 100 + i
  }
  printf "], \"donors\": ["
  for (i = 0; i < 100; i++) {
    printf "%s{\"serial\": \"D%d\", \"model\": \"E61\", \"owner\": \"workshop\",", i ? "," : "", i
    printf "\"condition\": \"complete\", \"resale\": %d, \"parts\": [%s, %s]}", i % 2 ? 900 : 150, head, head
  }
  print "]}"
}' > large.json
"$PROGRAM" large.json > sheet
test "$(grep -c 'BREAK UP' sheet)" = 50
test "$(grep -c 'BREAK UP.*150.00$' sheet)" = 50
test "$(grep -c -- '-> R' sheet)" = 100
test "$(grep -c -- '-> R2[0-9][0-9]$' sheet)" = 100
grep -q 'too many complete donors' sheet

# One job is booked, then the other 99 that were finished, and one comes back broken.
"$PROGRAM" large.json --book R298 > booking
test "$(grep -- '-> R' booking)" = "$(grep -- '-> R298$' sheet)"
"$PROGRAM" large.json --book-all > booking
"$PROGRAM" large.json --booked > booked
test "$(grep -c '^  R2[0-9][0-9]: ' booked)" = 100
"$PROGRAM" large.json --return R298 --broken G | grep -qx '  #1 G (group): broken'

# A donor with 20,000 group heads, half of them missing, is shelved from among 300 others.
awk 'BEGIN {
  printf "{\"catalog\": [{\"number\": \"G\", \"kind\": \"group\", \"fits\": []}], \"repairs\": [], \"donors\": ["
  for (i = 0; i <= 300; i++) {
    printf "%s{\"serial\": \"D%d\", \"model\": \"E61\", \"owner\": \"workshop\",", i ? "," : "", i
    printf "\"condition\": \"opened\", \"resale\": 0, \"parts\": ["
    for (j = 0; j < (i == 150 ? 20000 : 16); j++) {
      printf "%s{\"number\": \"G\", \"condition\": \"%s\"}", j ? "," : "", j % 2 ? "missing" : "good"
    }
    printf "]}"
  }
  print "]}"
}' > floor.json
"$PROGRAM" floor.json --shelve d-150 > shelved
test "$(grep -c ' G (group): good$' shelved)" = 10000
test "$(grep -c '"serial"' floor.json)" = 300
"$PROGRAM" floor.json --shelve D151 | tail -n 1 | grep -qx '  #10008 G (group): good'

# Standard input isn't a real file, whatever it's called and wherever it comes from.
cp "$examples/officina.json" shop.json
code=0
"$PROGRAM" /dev/stdin --book-all < shop.json > booking 2> err || code=$?
test "$code" = 2
test ! -s booking
cmp "$examples/officina.json" shop.json

# Assemblies that are nested absurdly deep are refused, and don't overflow the stack.
awk 'BEGIN {
  printf "{\"catalog\": [{\"number\": \"G\", \"kind\": \"group\", \"fits\": []}], \"repairs\": [], \"spares\": ["
  for (i = 0; i < 100000; i++) printf "{\"number\": \"G\", \"pieces\": ["
  for (i = 0; i <= 100000; i++) printf "]}"
}' > deep.json
code=0
"$PROGRAM" deep.json 2> err || code=$?
test "$code" = 1
grep -q deep err
