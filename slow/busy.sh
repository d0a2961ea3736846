#!/bin/sh
# Runs test/busy.py in full, which takes about ten minutes.
set -e
project=$(cd "$(dirname "$0")/.." && pwd)
work=$(mktemp -d)
trap 'rm -r "$work"' EXIT
(cd "$project" && stet build -o "$work/loopcheck")
cd "$work"
FULL=1 PROGRAM="$work/loopcheck" "$project/test/busy.py" "$@"
