#!/usr/bin/env python3
"""Bills 60 lines under 20 new pairs in each of 100 months, and then corrects them all at once.
Working all of those out without a pause would pass the server's limit on a request's CPU time."""
from service import call, running

LINES = 60
MONTHS = [f"{2010 + n // 12}-{1 + n % 12:02}" for n in range(101)]


def recode(line_ids, account, is_correction):
    coding = [{"ledger_account": account, "cost_centre": f"C{n}", "percent": 5} for n in range(20)]
    for line_id in line_ids:
        call("PUT", f"/lines/{line_id}/coding", {"coding": coding, "is_correction": is_correction})


def run():
    call("POST", "/books", {"first_open_month": MONTHS[0]})
    line = {"method": "goods", "description": "Paper", "quantity": 100, "unit_price": 20}
    order = {"reference": "PO-1", "vendor": "Mill", "owner_id": 1, "lines": [line] * LINES}
    line_ids = [each["id"] for each in call("POST", "/orders", order)["lines"]]
    for month in MONTHS[:-1]:
        recode(line_ids, month, False)
        item = {"delivered_on": f"{month}-15", "quantity": 1, "amount": 20}
        items = [{**item, "line_id": line_id} for line_id in line_ids]
        call("POST", "/invoices", {"number": month, "items": items})
        call("POST", f"/months/{month}/close")

    recode(line_ids, "1", True)
    journal, postings = (call("GET", f"/draft/{each}")["items"] for each in ["journal", "postings"])
    assert [row["debit"] - row["credit"] for row in journal] == [100 * LINES] * 20 + [-LINES] * 180
    assert [posting["amount"] for posting in postings] == [100] * 20 + [-1] * 180
    assert call("POST", f"/months/{MONTHS[-1]}/close")["lines"] == 0
    assert call("GET", f"/months/{MONTHS[-1]}/journal")["items"] == journal


with running():
    run()
