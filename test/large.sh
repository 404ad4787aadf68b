#!/bin/sh
# Takes a bundle far larger than any real appeal through two editions: 2,000 cited documents of ten
# pages each. One after another, their conversions would take over half an hour.
set -eu

# Every second document ends as $1 says, and $2 is the case number.
write_case() {
  awk -v ending="$1" -v number="$2" 'BEGIN {
    printf "{\"title\":\"Large\",\"case_number\":\"%s\",\"argument\":[\"Facts.\"", number
    for (i = 1; i <= 2000; i++) printf ",\"d%dp7 is at {d%d:7}.\"", i, i
    printf "],\"documents\":["
    for (i = 1; i <= 2000; i++) {
      printf "%s{\"id\":\"d%d\",\"title\":\"d%d\",\"kind\":\"form\",", (i > 1 ? "," : ""), i, i
      printf "\"essential\":false,\"text\":[\"d%dp1\"", i
      for (page = 2; page <= 10; page++) printf ",\"d%dp%d\"", i, page
      printf "],\"stand_in\":{\"seconds\":1,\"ending\":\"%s\"}}", (i % 2 ? "converts" : ending)
    }
    print "]}"
  }' > case/case.json
}

# Follows each citation in a bundle, and prints how many lead to the page that they name.
count_right_citations() {
  awk '
    /\) +Page [0-9]+[A-Z]*$/ { page = $NF }
    /^d[0-9]+p[0-9]+$/ { found[$1] = page "." }
    / is at page / { cited[++n] = $2; number[n] = $NF }
    END {
      for (i = 1; i <= n; i++) if (found[cited[i]] == number[i]) right++
      print right " of " n
    }' "$1"
}

mkdir case
write_case rejects SC/1
"$PROGRAM" build case --deadline 2m > out 2> err
grep -q 'READY: .*, 1,000 gaps' out
"$PROGRAM" send case > out
test "$(count_right_citations case/sent-1/bundle.txt)" = "1000 of 1000"

# The first edition's argument is still there, and its citations have to be right too.
write_case converts SC/2
"$PROGRAM" build case --deadline 2m > out 2> err
grep -q 'READY: .* to insert, 0 gaps' out
"$PROGRAM" send case > out
test "$(count_right_citations case/sent-2/bundle.txt)" = "3000 of 3000"

# Each edition's pages show the case number that they were sent with.
for edition in 1 2; do
  filed=$(awk '/^READY/ { gsub(/,/, "", $2); print $2 }' case/sent-$edition/filing-list.txt)
  test "$(grep -c "^-- Case SC/$edition -*$" case/sent-2/bundle.txt)" = "$filed"
done

# The time that the other documents take to be set into pages doesn't count against an attempt.
mkdir instant
sed 's/"seconds":1/"seconds":0/g' case/case.json > instant/case.json
"$PROGRAM" build instant --deadline 2m --attempt-limit 1ms > out 2> err
grep -q 'READY: .*, 0 gaps' out

# Each of the first 1,999 documents gains a replacement in the next, which makes the longest chain
# that there can be, and the last is withdrawn.
awk '{ gsub(/[{]d/, "{old d"); gsub(/[{]"id"/, "\n&"); print }' instant/case.json | awk '
  NR > 2 { sub(/[{]/, "{\"replaces\":\"d" NR - 2 "\",") }
  NR == 2001 { sub(/[{]/, "{\"withdrawn\":true,") }
  { print }' > case/case.json
"$PROGRAM" build case --deadline 2m > out 2> err
newest=$(awk '/ d2000: withdrawn/ { print $1 }' out)
test "$(grep -c ": replaced by pages $newest\.$" out)" = 1999
"$PROGRAM" send case > out
test "$(grep -c "  d[0-9]* (form)\. Replaced by pages $newest\.$" case/sent-3/bundle.txt)" = 1999
test "$(grep -c ' is at page [0-9A-Z]* \[replaced\]\.$' case/sent-3/bundle.txt)" = 1999
grep -q 'd2000p7 is at page [0-9A-Z]* \[withdrawn\]\.$' case/sent-3/bundle.txt
