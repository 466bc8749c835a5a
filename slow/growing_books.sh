#!/bin/sh
# Runs test/growing_books.py with 40,000 lines and more pasts, and compares the closings' times as
# well. It takes about five minutes. Build the program first.
set -e
top=$(cd "$(dirname "$0")/.." && pwd)
work=$(mktemp -d)
trap 'rm -rf "$work"' EXIT
cd "$work"
export DATA="$work/data" PORT="${PORT:-18451}" PROGRAM="$top/tmp/main" ORDERS=40 PASTS=8 TIMED=1
"$top/kit/bin/with-database" python3 "$top/test/growing_books.py"
