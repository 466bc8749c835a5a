#!/usr/bin/env python3
"""Draws small pasts for the books, and has Postgres sample the tables at drawn moments. Then it loads
the same many lines into each. Their closings may read little more than those of fresh books do.

It counts the database's pages, since a busy machine changes times. ORDERS is the number of
1,000-line orders, and PASTS how many are drawn.

Postgres samples 30,000 rows of a larger table at random, and that can't be seeded. Some of a closing's
checks have plans of nearly equal cost, so the sample decides between them, and each choice can add a
few pages for every line. With 40 orders, one past has read from 3.4 to 4.3 million pages that way. So
the close comparison has Postgres sample every row, which gives the same count in each run. With TIMED
set, it then runs each past again with Postgres's own samples, and compares the times too."""
import os
import random
import shutil
import sys
import time

from service import call, close_next, running, sql

ORDERS = int(os.environ.get("ORDERS", 9))
PASTS = int(os.environ.get("PASTS", 4))
POSTGRES_TARGET = 100  # Its default for default_statistics_target.
CODING = [{"ledger_account": "6100", "cost_centre": "OPS", "percent": 100}]
KINDS = [
    ("days", {"method": "service", "amount": 7300, "starts_on": "2020-01-01", "ends_on": "2029-12-31"}),
    ("quantity", {"method": "goods", "quantity": 100, "unit_price": 10, "coding": CODING}),
    ("percent", {"method": "milestone", "amount": 1000, "due_on": "2020-01-31"}),
]


def enter_order(reference, kind, size, is_billed):
    measure, terms = kind
    order = {"reference": reference, "vendor": "Acme", "owner_id": 1}
    lines = call("POST", "/orders", {**order, "lines": [{**terms, "description": "x"}] * size})["lines"]
    if is_billed:
        item = {"delivered_on": "2020-01-15", measure: 1, "amount": 10}
        items = [{**item, "line_id": line["id"]} for line in lines]
        call("POST", "/invoices", {"number": reference, "items": items})


def pages_read():
    """A connection reports what it has read when it's next used, at most once a second."""
    time.sleep(1.1)
    call("GET", "/books")
    return int(sql("""
        select sum(heap_blks_hit + heap_blks_read + coalesce(idx_blks_hit + idx_blks_read, 0))
        from pg_statio_user_tables"""))


def draw_past(seed):
    rng = random.Random(seed)
    return {
        "lines": rng.choice([1, 5, 20]),
        "kind": rng.randrange(len(KINDS)),
        "is_billed": rng.random() < 0.5,
        "closings_before_sample": rng.choice([1, 12, 24]),
        "closings_after_sample": rng.choice([0, 12]),
        "is_sampled_after_load": seed % 2 == 0,
    }


def grow_and_close(past):
    """Returns the pages and the seconds that the first two large closings took."""
    for table in sql("select relname from pg_stat_user_tables").split():
        sql(f"alter table {table} set (autovacuum_enabled = false)")

    call("POST", "/books", {"first_open_month": "2020-01"})
    if past:
        enter_order("early", KINDS[past["kind"]], past["lines"], past["is_billed"])
        for closed in range(past["closings_before_sample"] + past["closings_after_sample"]):
            close_next()
            if closed + 1 == past["closings_before_sample"]:
                sql("analyze")

    for number in range(ORDERS):
        enter_order(f"PO-{number}", KINDS[number % len(KINDS)], 1000, number % 2 == 0)
    if not past or past["is_sampled_after_load"]:
        sql("analyze")

    pages, began = pages_read(), time.monotonic()
    for _ in range(2):
        assert close_next()["lines"] >= 1000 * ORDERS
    seconds = time.monotonic() - began
    return pages_read() - pages, seconds


def on_empty_database(past):
    sql("drop schema public cascade; create schema public")

    # One connection keeps the plans that it made while the books were small.
    with running(SQL_POOL="1"):
        pages, seconds = grow_and_close(past)
    print(f"{pages:10} pages {seconds:6.1f} s  {past or 'fresh books'}", flush=True)
    return pages, seconds


def compare_pasts(statistics_target, most_pages, most_seconds=None):
    """A sample has 300 rows for each of `statistics_target`. The limits are multiples of fresh books'."""
    database = sql("select quote_ident(current_database())").strip()
    sql(f"alter database {database} set default_statistics_target = {statistics_target}")
    print(f"With samples of up to {300 * statistics_target} rows:", flush=True)
    fresh_pages, fresh_seconds = on_empty_database(None)
    for pages, seconds in [on_empty_database(draw_past(seed)) for seed in range(PASTS)]:
        assert pages < most_pages * fresh_pages, f"{pages} pages, and {fresh_pages} in fresh books"
        assert not most_seconds or seconds < most_seconds * fresh_seconds, seconds


if not shutil.which("psql"):
    with open(os.environ["SKIP_FILE"], "w") as reason:
        reason.write("it needs psql")
    sys.exit(0)

assert not sql("select relname from pg_stat_user_tables"), "this erases its database, so give it a new one"

# The largest table ends with little more than 2,000 rows for each order.
compare_pasts(max(POSTGRES_TARGET, 10 * ORDERS), most_pages=1.2)
if os.environ.get("TIMED"):
    compare_pasts(POSTGRES_TARGET, most_pages=1.5, most_seconds=1.5)
