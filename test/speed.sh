#!/bin/sh
# Tests that the trial of the built program, $PROGRAM, stays quick when a search is dealt out. Each
# time limit is a multiple of another run's time, so that it suits a slow machine too.
set -eu

awk 'BEGIN { print "Root"; for (i = 0; i < 5000; i++) print " Heading number " i }' > subjects.txt

echo '[{"name": "A", "phrases": true, "truncation": "anywhere", "subjects": "headings",
        "max_length": 500}]' > catalogs.json

synonyms='(aspirin OR "acetylsalicylic acid" OR clopidogrel OR prasugrel OR ticagrelor OR ticlopidine
  OR dipyridamole OR cilostazol OR abciximab OR eptifibatide OR tirofiban OR cangrelor OR vorapaxar
  OR antiplatelet* OR "platelet inhibitor*" OR thienopyridine* OR warfarin OR heparin OR apixaban
  OR w7)'

# Writes this many records, each with one heading and 250 words.
write_records() {
  awk -v count="$1" 'BEGIN {
    srand(1)
    for (i = 0; i < count; i++) {
      printf "%s{\"id\": \"%d\", \"text\": \"", (i ? "," : "["), i
      for (j = 0; j < 250; j++) printf "w%d ", int(rand() * 20000)
      printf "\", \"subjects\": [\"Heading number %d\"]}", i % 5000
    }
    print "]"
  }' > abstracts.json
}

# Runs a search within so many seconds, and saves what's printed in the file out.
run_within() {
  echo "$2" |
    timeout "$1" "$PROGRAM" - --catalogs catalogs.json --subjects subjects.txt \
      --abstracts abstracts.json > out ||
    { echo "exit code $?, with a limit of $1 s, for: $2"; exit 1; }
}

# Runs a search, and sets the limit to about five times as long as that took.
set_limit_by() {
  start=$(date +%s)
  run_within 300 "$1"
  limit=$((5 * ($(date +%s) - start + 1)))
}

write_records 100000
set_limit_by "[Root]+ AND $synonyms"
sed -n '/^Trial on 100,000 /,$p' out > expected
run_within "$limit" "$synonyms AND [Root]+"
grep -q '^A: 625 searches$' out
sed -n '/^Trial on /,$p' out | cmp - expected

# Wherever the repeated part stands, many searches take little longer than the one that they replace.
write_records 20000
mv catalogs.json short.json
echo '[{"name": "A", "phrases": true, "truncation": "anywhere", "subjects": "headings"}]' > catalogs.json
set_limit_by "[Root]+ AND w* AND $synonyms"
mv short.json catalogs.json
for search in \
  "$synonyms AND [Root]+ AND w*" "$synonyms AND w* AND [Root]+" "w* AND $synonyms AND [Root]+" \
  "w* AND [Root]+ AND $synonyms" "[Root]+ AND w* AND $synonyms" "[Root]+ AND $synonyms AND w*" \
  "NOT $synonyms AND [Root]+" "w8 OR ($synonyms AND [Root]+)" \
  "w* AND (w8 OR ($synonyms AND [Root]+))"
do
  run_within "$limit" "$search"
  grep -q '^A: [0-9,]\{3,\} searches$' out
done
