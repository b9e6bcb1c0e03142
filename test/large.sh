#!/bin/sh
# Runs the built program, $PROGRAM, on a hierarchy as large as MeSH, and on very large searches and
# exports. It exits with 0 only if its trial passes.
set -eu

awk 'BEGIN {
  print "Root"
  for (i = 0; i < 30000; i++) print (i % 100 ? "  " : " ") "Heading " i
}' > subjects.txt

cat > catalogs.json <<'JSON'
[{"name": "Full", "phrases": true, "max_near": 9, "subjects": "hierarchy", "exclusions": true},
 {"name": "Flat", "max_near": 3, "subjects": "headings", "exclusions": true, "max_length": 1000},
 {"name": "Bare", "max_length": 100}]
JSON

translate() {
  "$PROGRAM" - --catalogs catalogs.json --subjects subjects.txt "$@" > out
}

# Every heading is searched for, once.
echo '[Root]+ AND "low dose" NOT rats' | translate
test "$(grep -o '\[Heading [0-9]*\]' out | wc -l)" -eq 30000

echo 'trial NOT [Root]+' | translate

# An OR of 10,000 phrases.
awk 'BEGIN { for (i = 0; i < 10000; i++) printf "%s\"w%d v%d\"", (i ? " OR " : ""), i, i }' | translate

# An AND of 50 ORs, which would take 200^50 searches if it were all multiplied out.
awk 'BEGIN {
  for (i = 0; i < 50; i++) {
    printf "%s(", (i ? " AND " : "")
    for (j = 0; j < 200; j++) printf "%sw%dx%d", (j ? " OR " : ""), i, j
    printf ")"
  }
}' | translate
test "$(grep -c '^  [0-9]*\. ' out)" -le 101

# The deepest brackets that are allowed, with a NOT at each level.
awk 'BEGIN {
  for (i = 0; i < 500; i++) printf "a%d NEAR/5 b NOT (", i
  printf "[Heading 0]+"
  for (i = 0; i < 500; i++) printf ")"
}' | translate

# The most abstracts that may be made up.
echo aspirin | translate --count 1000000
grep -q '^Trial on 1,000,000 abstracts' out

# 100,000 records that all have one id. Each article has a copy with no headings.
awk 'BEGIN {
  for (i = 0; i < 100000; i++) {
    printf "%s{\"id\": \"1\", \"text\": \"trial %d\"", (i ? "," : "["), i % 50000
    if (i >= 50000) printf ", \"subjects\": [\"*Heading %d/surgery\"]", i % 50000
    printf "}"
  }
  print "]"
}' > abstracts.json
echo 'trial NOT [Heading 0]+' | translate --abstracts abstracts.json
grep -q '^Trial on 50,000 abstracts, of which the original search finds 49900$' out

cat > catalogs.json <<'JSON'
[{"name": "Groups", "phrases": true, "max_near": 9, "near_groups": true, "truncation": "anywhere",
  "exclusions": true, "max_length": 1000},
 {"name": "Pairs", "phrases": true, "max_near": 9, "truncation": "anywhere", "max_length": 1000},
 {"name": "Words", "max_near": 9, "truncation": "words", "exclusions": true},
 {"name": "Bare", "max_length": 100}]
JSON

# The most pairs that a NEAR may have. A catalog without groups searches for each of them, once.
groups=$(awk 'BEGIN {
  for (i = 0; i < 50; i++) printf "%sleft%d*", (i ? " OR " : "("), i
  for (i = 0; i < 50; i++) printf "%s\"right%d side*\"", (i ? " OR " : ") NEAR/2 ("), i
  printf ")"
}')
echo "$groups" | translate
grep -q '^Groups: 3 searches$' out
test "$(sed -n '/^Pairs:/,/^$/p' out | grep -o NEAR/2 | wc -l)" -eq 2500
echo "trial NOT $groups" | translate

# A phrase that's cut at 10,000 stars.
awk 'BEGIN { printf "\""; for (i = 0; i < 10000; i++) printf "w%d v* ", i; print "\"" }' |
  translate --count 2

# A catalog with 100,000 stop words, which all begin with s.
awk 'BEGIN {
  printf "[{\"name\": \"Strict\", \"phrases\": true, \"max_near\": 9, \"near_groups\": true,"
  printf " \"exclusions\": true, \"max_length\": 1000, \"stop_words\": ["
  for (i = 0; i < 100000; i++) printf "%s\"S%d\"", (i ? ", " : ""), i
  print "]}]"
}' > catalogs.json

# Counts the matches of a pattern in the searches that are to be sent.
count_sent() {
  grep '^  [0-9]*\. ' out | grep -o "$1" | wc -l
}

# An OR of 10,000 phrases that each have one.
awk 'BEGIN { for (i = 0; i < 10000; i++) printf "%s\"w%d s%d v\"", (i ? " OR " : ""), i, i }' |
  translate
test "$(count_sent 'w[0-9]* AND v')" -eq 10000
test "$(count_sent 's[0-9]')" -eq 0

# The most pairs that a NEAR may have, of which half have one.
groups=$(awk 'BEGIN {
  for (i = 0; i < 50; i++) printf "%s\"left %s%d\"", (i ? " OR " : "("), (i % 2 ? "s" : "w"), i
  for (i = 0; i < 50; i++) printf "%sright%d", (i ? " OR " : ") NEAR/2 ("), i
  printf ")"
}')
echo "$groups" | translate
test "$(count_sent NEAR/2)" -eq 1250
test "$(count_sent 's[0-9]')" -eq 0
echo "trial NOT $groups" | translate
test "$(count_sent 's[0-9]')" -eq 0
