#!/bin/sh
# Tests the output and exit codes of the built program, $PROGRAM. It runs in an empty folder.
set -eu

# Runs a command, saves what it prints in the files out and err, and checks its exit code.
expect_exit() {
  expected_code=$1
  shift
  code=0
  "$@" > out 2> err || code=$?
  if [ "$code" != "$expected_code" ]; then
    echo "$*: expected exit code $expected_code, but got $code: $(cat err)"
    exit 1
  fi
}

expect_text() {
  grep -qF -- "$2" "$1" || { echo "expected '$2' in $1, but got: $(cat "$1")"; exit 1; }
}

echo '{"samples": [{"stack": [], "count": 2}]}' > in
expect_exit 0 "$PROGRAM" in --out new/graphs
expect_text new/graphs/in.graph.json '"samples":2'

# A link in the output folder mustn't let a graph replace its recording.
ln -s in in.graph.json
expect_exit 1 "$PROGRAM" in --out .
expect_text in '"stack"'

# Nor may a hard link to a recording that isn't named.
mkdir linked
cp in archived
ln archived linked/in.graph.json
expect_exit 1 "$PROGRAM" in --out linked
expect_text linked/in.graph.json '"stack"'

# A pipe in a graph's place isn't read to see whether it's a recording, which would never end.
mkdir piped
mkfifo piped/in.graph.json
expect_exit 1 timeout 20 "$PROGRAM" in --out piped
expect_text err "it's a pipe"

# Of many runs at once whose recordings share a name, one saves its graph and the rest keep it.
for year in 1 2 3 4 5 6 7 8; do
  mkdir "$year"
  echo "{\"samples\": [{\"stack\": [], \"count\": $year}]}" > "$year/a.json"
  ("$PROGRAM" "$year/a.json" --out years > /dev/null 2>&1 && echo "$year" >> converted) &
done
wait
[ "$(wc -l < converted)" -eq 1 ] || { echo "these all saved a graph: $(cat converted)"; exit 1; }
expect_text years/a.graph.json "\"source\":\"$(cat converted)/a.json\""

expect_exit 1 "$PROGRAM" missing --out graphs
expect_text err 'no such file or folder'

expect_exit 0 "$PROGRAM" --help
expect_text out usage
