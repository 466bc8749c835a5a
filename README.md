# Month-end purchase accruals

An HTTP service on Postgres that estimates the cost of things received but not yet billed, and clears each estimate as the invoices arrive. Accountants enter orders and invoices and close months. An order's owner confirms its progress.

| A line's `method` | is measured in | and counts as received |
|-|-|-|
| `goods` | `quantity` | as its owner confirms |
| `service` | `days` | day by day through its term |
| `milestone` | `percent` | as its owner confirms. Once it's due, the rest is flagged |

A closing accrues what's received and not yet billed, at the order's price. A month's expense is its invoices plus the change in the accrual. An invoice says how much it covers and when that was delivered. It lands in the month of the delivery, or in the first open month if that one is closed. NOTES.md has the finer rules, and the open questions.

## Running it
Postgres 14 or later has to be installed. This builds tmp/main, and serves on 127.0.0.1:8080 with a development database:

    export ADMIN_TOKEN=$(openssl rand -hex 16)
    stet build
    kit/bin/with-database tmp/main

In production, run the program with `DATABASE_URL` and `ADMIN_TOKEN`, and if you need them `HOST`, `PORT` and `HOSTS` (the names that it answers to). It creates its own tables, and several copies can share them.

From another shell with the same `ADMIN_TOKEN`:

    api() { curl -s "127.0.0.1:8080$2" -H "Authorization: Bearer $1" ${3:+--json "$3"}; echo; }
    api $ADMIN_TOKEN /accounts '{"name":"Ann","role":"owner"}'
    ANN=$(api $ADMIN_TOKEN /accounts/2/token '{}' | cut -d'"' -f4)
    api $ADMIN_TOKEN /books '{"first_open_month":"2026-07"}'
    api $ADMIN_TOKEN /orders '{"reference":"PO-1","vendor":"Acme","owner_id":2,"lines":[
      {"method":"goods","description":"Chairs","quantity":10,"unit_price":100},
      {"method":"service","description":"Cleaning","amount":920,"starts_on":"2026-07-01","ends_on":"2026-09-30"},
      {"method":"milestone","description":"Design","amount":5000,"due_on":"2026-07-15"}]}'
    api $ANN /lines/1/confirmations '{"as_of":"2026-07-20","quantity":6}'
    api $ADMIN_TOKEN /months/2026-07/close '{}'  # accrues 600 + 310, and flags the design
    api $ADMIN_TOKEN /invoices '{"number":"A-1","items":[
      {"line_id":1,"delivered_on":"2026-07-20","quantity":10,"amount":1040}]}'  # lands in August
    api $ADMIN_TOKEN /draft                      # clears the 600
    api $ADMIN_TOKEN /reports/owner-estimates    # Ann's 600 was too low

## Routes
The roles are `owner`, `accountant` and `admin`, and each may call the routes of those before it. An owner sees only their own orders.

| Route | Role | What it does |
|-|-|-|
| `POST /accounts`, `POST /accounts/:id/token` | admin | Adds an account, or replaces its token |
| `GET /accounts` | accountant | Lists the accounts |
| `POST /books` | accountant | Opens the books, once |
| `GET /books` | owner | Shows the first open month |
| `POST /orders`, `PUT /orders/:id/owner` | accountant | Enters an order, or gives it a new `owner_id` |
| `GET /orders`, `/orders/:id`, `/lines/:id` | owner | Shows orders, and each line's `open_accrual` and `expense` so far |
| `POST /lines/:id/confirmations` | the order's owner | Confirms the **total** `quantity` or `percent` done, `as_of` a day |
| `GET /lines/:id/confirmations`, `/lines/:id/figures` | owner | Lists a line's confirmations, or its closed months |
| `POST /invoices` | accountant | Enters an invoice, or with negative numbers a credit note. An item with `"is_final":true` marks its line as final |
| `GET /invoices/:id`, `/lines/:id/invoices` | accountant | Shows an invoice, or a line's items |
| `PUT /lines/:id/final`, `DELETE /lines/:id/final` | accountant | Says that no more invoices will come, which releases the accrual, or takes that back |
| `GET /draft`, `/draft/figures` | accountant | Shows what closing the first open month would book |
| `POST /months/:month/close` | accountant | Closes the first open month for good, once it has ended |
| `GET /months`, `/months/:month`, `/months/:month/figures` | accountant | Shows closed months' totals, or one's lines |
| `GET /reports/stale-accruals?months=3` | accountant | Lists the accruals that have stood through that many more closings |
| `GET /reports/owner-estimates?months=12` | accountant | Compares owners' accruals with the invoices that came later, and marks who `is_regularly_low` |

In a month's figures, the closing accrual is `opening_accrual - cleared + accrued`, and `expense` is `invoiced - cleared + accrued`. Add `?is_flagged=true` to a month's or the draft's figures for the unconfirmed milestones. A list has up to 200 `items`, and a `next` to pass as `?after=`. A write that's repeated with the same `Idempotency-Key` header gets the first reply, except for a new token.

## What's proved, and what isn't
**Proved,** for the arithmetic of one line, given its confirmed progress and the totals of its invoices:
- Once a line is fully invoiced, its expenses from all of its closings add up to its invoices exactly.
- The accrual is the order's price for what's received and unbilled, to the nearest cent, or nothing once the line is final. It's never negative or more than the line's amount.
- A milestone is accrued no further than it's confirmed. It's flagged exactly when it's due, not fully confirmed and not fully invoiced.
- The month that's chosen for a document is its own if that's open, and otherwise the first open one.

Reading those inputs from the database, counting a service's days and adding up a month's totals are only tested.

**Checked by the database at every commit,** for any insert, update or delete:
- A closed month's totals and figures can't be changed, deleted or added to, and it can't be reopened or take a new document.
- At each closing, a booked line's stored expenses equal its stored invoices plus its accrual.
- A vendor's invoice number is used once.

**Only tested:** who may see and do what, both reports, retries, crashes, and documents that race a closing. Generated histories are compared with a separate model of the books. A script runs two real copies of the server with the largest orders and invoices. slow/hundred_thousand_lines.sh does that with 100,000 lines, where a closing took about 15 seconds on four cores.
