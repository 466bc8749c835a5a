#!/bin/sh
# Runs test/growing_books.py with 40,000 lines and more pasts, and compares the closings' times as
# well. It takes about ten minutes. Build the program first.
. "$(dirname "$0")/new_database.inc"
export PORT="${PORT:-18451}" ORDERS=40 PASTS=8 TIMED=1
run_test growing_books.py
