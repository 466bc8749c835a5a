#!/bin/sh
# Runs test/real_size.py with 100,000 lines, on the development database, and prints each route's
# slowest call. It takes about ten minutes. Build the program first.
set -e
top=$(cd "$(dirname "$0")/.." && pwd)
work=$(mktemp -d)
trap 'rm -rf "$work"' EXIT
cd "$work"
export DATA="$work/data" PORT="${PORT:-18431}" PROGRAM="$top/tmp/main" ORDERS=100 STALE_STATISTICS=1
"$top/kit/bin/with-database" python3 "$top/test/real_size.py"
