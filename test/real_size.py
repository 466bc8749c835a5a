#!/usr/bin/env python3
"""Runs two copies of the built server on one database. It sends the largest orders and invoices
that they accept, races writes against closings, and checks that the books add up.

ORDERS is the number of 1,000-line orders. With STALE_STATISTICS set, it has Postgres sample the
tables just before they grow, which needs psql."""
import itertools
import os
import random
from concurrent.futures import ThreadPoolExecutor
from decimal import Decimal

from service import call, close_next, running, slowest, sql

ORDERS = int(os.environ.get("ORDERS", 3))
LARGEST = 100_000_000_000
MONTHS = ["2024-01", "2024-02", "2024-03", "2024-04", "2024-05"]


def enter_order(number, owner_id):
    line = {"method": "goods", "description": "𝄞" * 200, "quantity": 10**9, "unit_price": 100}
    order = {"reference": f"PO-{number}", "vendor": "𝄞" * 100, "owner_id": owner_id}
    return call("POST", "/orders", {**order, "lines": [line] * 1000})


def bill(number, line_ids, quantity, amount, copy=0):
    item = {"delivered_on": "2024-01-15", "quantity": quantity, "amount": amount}
    items = [{**item, "line_id": line_id} for line_id in line_ids]
    return call("POST", "/invoices", {"number": number, "items": items}, copy=copy)


def sample_tables():
    if os.environ.get("STALE_STATISTICS"):
        sql("analyze purchase_order, line, confirmation, invoice_item, figure, coding, posting")


def run_many_lines(owner_id, owner):
    call("POST", "/books", {"first_open_month": MONTHS[0]})
    orders = [enter_order(0, owner_id)]
    sample_tables()
    orders += [enter_order(number, owner_id) for number in range(1, ORDERS)]
    line_ids = [[line["id"] for line in order["lines"]] for order in orders]
    for line_id in line_ids[0][:200]:
        progress = {"as_of": "2024-01-15", "quantity": 10**9}
        call("POST", f"/lines/{line_id}/confirmations", progress, token=owner)

    # One copy takes bills of 1.00 while the other closes. Each is in the month that its reply named.
    closed = []
    with ThreadPoolExecutor(8) as pool:
        for month in MONTHS[:4]:
            bills = [pool.submit(bill, f"{month}-{n}", line_ids[0][:1], 0, 1, 1) for n in range(20)]
            bills[0].result()
            closed.append(call("POST", f"/months/{month}/close"))
            landed = [each.result()["items"][0]["month"] for each in bills]
            carried = 20 * (len(closed) - 1) - sum(earlier["invoiced"] for earlier in closed[:-1])
            assert closed[-1]["invoiced"] == carried + landed.count(month), closed[-1]
            assert closed[-1]["closing_accrual"] == 200 * LARGEST, closed[-1]

    assert len(call("GET", "/reports/stale-accruals")["items"]) == 200
    assert len(call("GET", f"/orders/{orders[0]['id']}", token=owner)["lines"]) == 1000
    assert len(call("GET", f"/months/{MONTHS[0]}/figures")["items"]) == 200
    assert call("GET", "/draft/figures?is_flagged=true")["items"] == []

    sample_tables()
    for number, ids in enumerate(line_ids):
        bill(f"all-{number}", ids, 10**9, LARGEST)
    assert call("GET", "/reports/stale-accruals")["items"] == []
    [judged] = call("GET", "/reports/owner-estimates")["owners"][0]["months"]
    assert judged["estimated"] == 200 * LARGEST and judged["is_too_low"], judged
    assert judged["billed_at_order_price"] == ORDERS * 1000 * LARGEST, judged

    draft = call("GET", "/draft")
    closed.append(call("POST", f"/months/{MONTHS[4]}/close"))
    assert draft.items() <= closed[-1].items() and draft["closing_accrual"] == 0, draft
    assert sum(month["expense"] for month in closed) == ORDERS * 1000 * LARGEST + 80
    assert call("GET", "/months", copy=1)["items"] == closed


def run_busy_line(owner_id):
    """Bills one line 50,000 times, and then sends it the largest invoice of each kind. One that
    went through the line's bills for each of its items would pass the server's limit of 30 s."""
    line = {"method": "goods", "description": "Parcels", "quantity": 10**9, "unit_price": 1}
    order = {"reference": "busy", "vendor": "Post", "owner_id": owner_id, "lines": [line]}
    line_id = call("POST", "/orders", order)["lines"][0]["id"]

    def enter(number, fields):
        item = {"line_id": line_id, "delivered_on": "2024-06-15"}
        items = [{**item, **fields(n)} for n in range(1, 1001)]
        call("POST", "/invoices", {"number": number, "items": items})

    for number in range(50):
        enter(f"bill-{number}", lambda n: {"quantity": 1000, "amount": 1000})

    # No two items are alike, or the database could check them as one. The last kind is final.
    for units, price in itertools.product([-1, 0, 1], repeat=2):
        enter(f"{units} at {price}", lambda n: {
            "quantity": units * n,
            "amount": price * n,
            "delivered_on": f"2024-{6 + n % 7:02}-{1 + n % 28:02}",
            "is_final": units == price == 1,
        })

    shown = call("GET", f"/lines/{line_id}")
    assert shown["billed"] == shown["invoiced"] == 50_000_000, shown
    assert call("POST", "/months/2024-06/close")["expense"] == 50_000_000
    return line_id


def run_races(owner_id, owner):
    """Closes a year while both copies take confirmations, bills and final marks for the same lines.
    Each month's figures have to count just the documents whose replies named it or an earlier one."""
    line = {"method": "goods", "description": "Chairs", "quantity": 1000, "unit_price": 100}
    order = {"reference": "raced", "vendor": "Acme", "owner_id": owner_id, "lines": [line] * 3}
    line_ids = [each["id"] for each in call("POST", "/orders", order)["lines"]]
    confirmations, items = [], []

    def write(n):
        rng = random.Random(n)
        line_id, copy, kind = rng.choice(line_ids), n % 2, rng.randrange(5)
        if kind < 2:
            progress = {"as_of": "2024-01-15", "quantity": rng.randrange(1000)}
            path = f"/lines/{line_id}/confirmations"
            confirmations.append(call("POST", path, progress, token=owner, copy=copy))
        elif kind < 4:
            items.extend(bill(f"raced-{n}", [line_id], 1, 110, copy)["items"])
        else:
            call(rng.choice(["PUT", "DELETE"]), f"/lines/{line_id}/final", copy=copy)

    with ThreadPoolExecutor(8) as pool:
        for turn in range(12):
            writes = [pool.submit(write, 40 * turn + n) for n in range(40)]
            writes[turn].result()
            close_next(copy=turn % 2)
            for each in writes:
                each.result()

    confirmations.sort(key=lambda each: each["id"])
    for line_id in line_ids:
        expense = 0
        for figure in call("GET", f"/lines/{line_id}/figures")["items"]:
            def counts(each):
                return each["line_id"] == line_id and each["month"] <= figure["month"]

            confirmed = [0] + [each["confirmed"] for each in confirmations if counts(each)]
            expense += figure["expense"]
            assert figure["closing"]["received"] == confirmed[-1], figure
            assert expense - figure["closing"]["accrual"] == 110 * sum(map(counts, items)), figure


def run_busy_line_stale(line_id, owner):
    """Leaves the busy line 1,000 parcels short, so that the stale report goes through its bills."""
    call("DELETE", f"/lines/{line_id}/final")
    progress = {"as_of": "2024-06-15", "quantity": 50_001_000}
    call("POST", f"/lines/{line_id}/confirmations", progress, token=owner)
    since = close_next()["month"]
    listed = call("GET", "/reports/stale-accruals?months=0")["items"]
    [row] = [each for each in listed if each["line_id"] == line_id]
    assert row["since"] == since and row["stale"] == 1000, row


def run_many_milestones(owner_id):
    """Bills milestones in full that nobody confirms, and marks half as final. All stay flagged."""
    line = {"method": "milestone", "description": "Design", "amount": LARGEST, "due_on": "2024-01-31"}
    item = {"delivered_on": "2024-01-15", "percent": 100, "amount": LARGEST}
    for number in range(ORDERS):
        order = {"reference": f"M-{number}", "vendor": "Studio", "owner_id": owner_id}
        lines = call("POST", "/orders", {**order, "lines": [line] * 1000})["lines"]
        items = [{**item, "line_id": each["id"], "is_final": each["id"] % 2 == 0} for each in lines]
        call("POST", "/invoices", {"number": f"M-{number}", "items": items})

    for _ in range(2):
        closed = close_next()
        assert closed["flagged_lines"] == ORDERS * 1000, closed
        assert closed["unconfirmed"] == ORDERS * 1000 * LARGEST, closed
    assert len(call("GET", "/draft/figures?is_flagged=true")["items"]) == 200


def read_journal(month):
    rows = [row.split(",") for row in call("GET", f"/months/{month}/journal.csv").splitlines()[1:]]
    assert rows == sorted(rows)
    return {(row[1], row[2]): Decimal(row[3]) - Decimal(row[4]) for row in rows}


def run_split_lines(owner_id):
    """Splits each line 20 ways over 10,000 pairs, with the longest codes, in orders that fill a
    request. They're accrued, and then billed for half as much while 500 are corrected to one pair."""
    pairs = [[(f"{n:020}", f"{share:020}") for share in range(20)] for n in range(500)]
    term = {"starts_on": "2024-01-15", "ends_on": "2024-01-15"}
    line = {"method": "service", "description": "Rent", "amount": LARGEST, **term}
    lines = [
        {**line, "coding": [{"ledger_account": a, "cost_centre": c, "percent": 5} for a, c in own]}
        for own in pairs
    ]
    order = {"vendor": "Estate", "owner_id": owner_id, "lines": lines}
    line_ids = [
        [each["id"] for each in call("POST", "/orders", {**order, "reference": f"S-{n}"})["lines"]]
        for n in range(2 * ORDERS)
    ]

    def close_as_drafted():
        lists = ["journal", "postings", "postings?cost_centre=ALL"]
        drafts = [call("GET", f"/draft/{each}")["items"] for each in lists]
        month = close_next()["month"]
        assert drafts == [call("GET", f"/months/{month}/{each}")["items"] for each in lists]
        return read_journal(month)

    total, part = ORDERS * 1000 * LARGEST, LARGEST // 20
    accrued = {pair: 2 * ORDERS * part for own in pairs for pair in own}
    sample_tables()
    assert close_as_drafted() == {**accrued, ("ACCRUALS", ""): -total}

    item = {"delivered_on": "2024-01-15", "days": 1, "amount": LARGEST // 2}
    for number, ids in enumerate(line_ids):
        items = [{**item, "line_id": line_id} for line_id in ids]
        call("POST", "/invoices", {"number": f"S-{number}", "items": items})
    coding = [{"ledger_account": "6400", "cost_centre": "ALL", "percent": 100}]
    for line_id in line_ids[-1]:
        call("PUT", f"/lines/{line_id}/coding", {"coding": coding, "is_correction": True})

    assert close_as_drafted() == {
        **{pair: (2 * ORDERS - 1) * part // 2 - amount for pair, amount in accrued.items()},
        ("6400", "ALL"): 500 * LARGEST // 2,
        ("ACCRUALS", ""): total,
        ("INVOICES", ""): -total // 2,
    }


def run_fixes(busy_line_id):
    """Gives the longest text to each of the largest orders, to every line of the first, and to the
    busy line. The closed months and the draft stay as they were, and no invoice comes in again."""
    paths = ["/draft", "/months"] + [f"/months/{month}/postings" for month in MONTHS + ["2024-06"]]
    before = [call("GET", path) for path in paths]
    vendor, description = "𝄢" * 100, "𝄢" * 200
    order_ids = [call("GET", f"/lines/{busy_line_id}")["order_id"], *range(1, ORDERS + 1)]
    orders = [call("PUT", f"/orders/{each}/vendor", {"vendor": vendor}) for each in order_ids]
    for line in orders[0]["lines"] + orders[1]["lines"]:
        fixed = call("PUT", f"/lines/{line['id']}/description", {"description": description}, copy=1)
        assert fixed == {**line, "description": description}, fixed
    assert [call("GET", path) for path in paths] == before

    item = {"line_id": busy_line_id, "delivered_on": "2024-06-15", "quantity": 1, "amount": 1}
    for number in ["bill-49", f"all-{ORDERS - 1}"]:
        again = call("POST", "/invoices", {"number": number, "items": [item]}, copy=1, refusal=409)
        assert again.get("code") == "duplicate_invoice", again
    assert bill("after the fix", [busy_line_id], 1, 1)["vendor"] == vendor


def run():
    owner_id = call("POST", "/accounts", {"name": "ann", "role": "owner"})["id"]
    owner = call("POST", f"/accounts/{owner_id}/token")["token"]
    run_many_lines(owner_id, owner)
    busy_line_id = run_busy_line(owner_id)
    run_races(owner_id, owner)
    run_busy_line_stale(busy_line_id, owner)
    run_many_milestones(owner_id)
    run_split_lines(owner_id)
    run_fixes(busy_line_id)


try:
    with running(copies=2):
        run()
finally:
    for route, seconds in slowest.items():
        print(f"{seconds:6.2f} s  {route}")
