#!/bin/sh
# Runs test/real_size.py with 100,000 lines, on the development database, and prints each route's
# slowest call. It takes about ten minutes. Build the program first.
. "$(dirname "$0")/new_database.inc"
export PORT="${PORT:-18431}" ORDERS=100 STALE_STATISTICS=1
run_test real_size.py
