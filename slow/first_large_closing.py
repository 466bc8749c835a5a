#!/usr/bin/env python3
"""Closes a year of 5 lines, loads 100,000 more, and times the next two closings against those of
fresh books. It does the same with 160,000. Postgres samples the tables by itself, so this waits for
it, and takes about a quarter of an hour. Build the program first."""
import os
import sys
import time

sys.path.insert(0, os.path.join(os.path.dirname(__file__), "..", "test"))
from service import call, running_on_new_database

TERM = {"starts_on": "2025-01-01", "ends_on": "2026-12-31"}
LINE = {"method": "service", "description": "s", "amount": 7300, **TERM}


def enter_order(reference, lines):
    order = {"reference": reference, "vendor": "Acme", "owner_id": 1, "lines": [LINE] * lines}
    call("POST", "/orders", order)


def time_closings(early_lines, orders):
    call("POST", "/books", {"first_open_month": "2025-01" if early_lines else "2026-01"})
    if early_lines:
        enter_order("early", early_lines)
        for month in range(1, 13):
            call("POST", f"/months/2025-{month:02}/close")
        time.sleep(75)

    for number in range(orders):
        enter_order(f"PO-{number}", 1000)
    time.sleep(75)

    # Each day costs 10, and the new lines catch up on 2025 in January.
    for month, days, caught_up in [("2026-01", 31, 365), ("2026-02", 28, 0)]:
        began = time.monotonic()
        expense = call("POST", f"/months/{month}/close")["expense"]
        assert expense == 10 * (early_lines * days + 1000 * orders * (days + caught_up)), expense
        yield time.monotonic() - began


def on_new_database(early_lines, orders):
    with running_on_new_database():
        return list(time_closings(early_lines, orders))


for orders in map(int, sys.argv[1:] or [100, 160]):
    for fresh, grown in zip(on_new_database(0, orders), on_new_database(5, orders)):
        print(f"{orders} orders: {grown:.0f} s, and {fresh:.0f} s in fresh books", flush=True)
        assert grown < 1.5 * fresh
