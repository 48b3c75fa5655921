#!/bin/bash
# Runs README.md's first round as it's printed, but for the port, and compares what it prints with
# what README.md shows.
set -euo pipefail

if ! command -v jq > /dev/null || ! curl --json '{}' --version > /dev/null 2>&1; then
  echo "it needs jq, and curl 7.82 or later" > "$SKIP_FILE"
  exit 0
fi

readme=$(dirname "$0")/../README.md
blocks() { sed -n '/^```'"$1"'$/,/^```$/{/^```/!p;}' "$readme"; }

"$PROGRAM" > /dev/null &
server=$!
trap 'kill $server; wait $server' EXIT
curl -fs --retry 30 --retry-connrefused --retry-delay 1 "$URL/healthz" > /dev/null

blocks bash | sed "s|http://127.0.0.1:8080|$URL|" > example.sh
TMPDIR=$PWD bash -euo pipefail example.sh > printed.json

# Some versions of jq print 12.00 as 12, so this compares the values.
jq -en --slurpfile printed printed.json --slurpfile shown <(blocks json) \
  '($shown | length) > 0 and $printed == $shown' > /dev/null || { cat printed.json; exit 1; }
