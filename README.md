# Month-end purchase accruals

An HTTP service on Postgres that estimates the cost of things received but not yet billed, and clears each estimate as the invoices arrive. Accountants enter orders and invoices and close months. An order's owner confirms its progress. Each closing comes with its journal for the general ledger.

| A line's `method` | is measured in | and counts as received |
|-|-|-|
| `goods` | `quantity` | as its owner confirms |
| `service` | `days` | day by day through its term |
| `milestone` | `percent` | as its owner confirms. Once it's due, the rest is flagged, even if it's billed |

A closing accrues what's received and not yet billed, at the order's price. A month's expense is its invoices plus the change in the accrual. An invoice says how much it covers and when that was delivered. It lands in the month of the delivery, or in the first open month if that one is closed. NOTES.md has the finer rules, and the open questions.

## Running it
Postgres 14 or later has to be installed, and a database's encoding has to be UTF8. This builds tmp/main, and serves on 127.0.0.1:8080 with a development database:

    export ADMIN_TOKEN=$(openssl rand -hex 16)
    stet build
    kit/bin/with-database tmp/main

In production, run the program with `DATABASE_URL` and `ADMIN_TOKEN`, and if you need them `HOST`, `PORT` and `HOSTS` (the names that it answers to). It creates its own tables, and several copies can share them. Once this build has started on a database, a build from before journals can't close a month there. Stop any build that compares vendors by case and surrounding spaces alone before you start this one, since it could accept an invoice twice. It won't start again on that database.

From another shell with the same `ADMIN_TOKEN`:

    api() { curl -s "127.0.0.1:8080$2" -H "Authorization: Bearer $1" ${3:+--json "$3"}; echo; }
    api $ADMIN_TOKEN /accounts '{"name":"Ann","role":"owner"}'
    ANN=$(api $ADMIN_TOKEN /accounts/2/token '{}' | cut -d'"' -f4)
    api $ADMIN_TOKEN /books '{"first_open_month":"2026-07"}'
    api $ADMIN_TOKEN /orders '{"reference":"PO-1","vendor":"Acme","owner_id":2,"lines":[
      {"method":"goods","description":"Chairs","quantity":10,"unit_price":100,
        "coding":[{"ledger_account":"6100","cost_centre":"OPS","percent":100}]},
      {"method":"service","description":"Cleaning","amount":920,"starts_on":"2026-07-01","ends_on":"2026-09-30"},
      {"method":"milestone","description":"Design","amount":5000,"due_on":"2026-07-15"}]}'
    api $ANN /lines/1/confirmations '{"as_of":"2026-07-20","quantity":6}'
    api $ADMIN_TOKEN /months/2026-07/close '{}'  # accrues 600 + 310, and flags the design
    api $ADMIN_TOKEN /months/2026-07/journal.csv # debits 6100/OPS 600, and UNCODED 310
    api $ADMIN_TOKEN /invoices '{"number":"A-1","items":[
      {"line_id":1,"delivered_on":"2026-07-20","quantity":10,"amount":1040}]}'  # lands in August
    api $ADMIN_TOKEN /draft                      # clears the 600
    api $ADMIN_TOKEN /reports/owner-estimates    # Ann's 600 was too low

## Routes
The roles are `owner`, `accountant` and `admin`, and each may call the routes of those before it. An owner sees only their own orders.

| Route | Role | What it does |
|-|-|-|
| `POST /accounts`, `POST /accounts/:id/token` | admin | Adds an account, or replaces its token. Account 1's is `ADMIN_TOKEN`, so change that instead |
| `GET /accounts` | accountant | Lists the accounts |
| `POST /books` | accountant | Opens the books, once |
| `GET /books` | owner | Shows the first open month |
| `GET /books/ledger`, `PUT /books/ledger` | accountant | Shows or sets the `accrual_account` and the `invoice_account`, which differ, and start as `ACCRUALS` and `INVOICES` |
| `POST /orders`, `PUT /orders/:id/owner` | accountant | Enters an order, or gives it a new `owner_id` |
| `PUT /orders/:id/vendor`, `PUT /lines/:id/description` | accountant | Fixes an order's `vendor`, or a line's `description` |
| `GET /orders`, `/orders/:id`, `/lines/:id` | owner | Shows orders, and each line's `coding`, `open_accrual` and `expense` so far |
| `PUT /lines/:id/coding` | accountant | Gives a line a new `coding`, with an optional `is_correction` |
| `POST /lines/:id/confirmations` | the order's owner | Confirms the **total** `quantity` or `percent` done, `as_of` a day |
| `GET /lines/:id/confirmations`, `/lines/:id/figures` | owner | Lists a line's confirmations, or its closed months |
| `POST /invoices` | accountant | Enters an invoice, or with negative numbers a credit note. An item with `"is_final":true` marks its line as final |
| `GET /invoices/:id`, `/lines/:id/invoices` | accountant | Shows an invoice, or a line's items |
| `PUT /lines/:id/final`, `DELETE /lines/:id/final` | accountant | Says that no more invoices will come, which releases the accrual, or takes that back |
| `GET /draft`, `/draft/figures` | accountant | Shows what closing the first open month would book |
| `GET /draft/journal`, `/draft/postings` | accountant | Shows what it would post to the ledger |
| `POST /months/:month/close` | accountant | Closes the first open month for good, once it has ended |
| `GET /months`, `/months/:month`, `/months/:month/figures` | accountant | Shows closed months' totals, or one's lines |
| `GET /months/:month/journal`, `/months/:month/journal.csv` | accountant | Lists a closed month's net `debit` or `credit` for each account and cost centre, or gives all the rows as CSV |
| `GET /months/:month/postings` | accountant | Lists each line's net `amount` for each pair, debits positive. `?ledger_account=` and `?cost_centre=` narrow it, and the draft's too |
| `GET /reports/stale-accruals?months=3` | accountant | Lists the accruals that have waited for their own bills through that many more closings |
| `GET /reports/owner-estimates?months=12` | accountant | For lines that were billed late, compares what was confirmed or billed in time (`estimated`) with all that's billed for the month's deliveries (`billed_at_order_price`), both at the order's price, and marks who `is_regularly_low`. `invoiced` is what those bills and their credit notes came to |

In a month's figures, the closing accrual is `opening_accrual - cleared + accrued`, and `expense` is `invoiced - cleared + accrued`. Add `?is_flagged=true` to a month's or the draft's figures for the unconfirmed milestones. A list has up to 200 `items`, and a `next` to pass as `?after=`. A write that's repeated with the same `Idempotency-Key` header gets the first reply, except for a new token.

Vendors and invoice numbers are kept as they're given, and compared without regard to case, surrounding spaces, U+FEFF or U+200B. Any run of white space counts as one space, and i, ı, I and İ as one letter. Other look-alikes count as different, such as a Cyrillic А and a Latin A, or a dash and a hyphen, so an invoice that's entered both ways counts twice. A vendor, invoice number, reference or description with nothing but white space and those two marks gets 400.

A fixed vendor or description shows at once, except in closed months' postings and on invoices that are already entered, which read as they did. The order's invoices can't be entered again in the new vendor's name: their numbers get 409 with `duplicate_invoice`, on any of that vendor's orders.

The stale report goes by each bill's `delivered_on`, so it shows a month whose bill never came even if later months were billed. A bill that's dated in another month than its delivery can mislead it. It ignores invoices and credit notes that are dated in an open month, so its `open_accrual` can differ from the line's own.

A credit note names no bill, so the report on owners takes it to cancel the quantity of the latest bills that were entered before it, for the same line and month of delivery. What's billed again after the closing is late, even if only the price was wrong. So a credit note misleads this report if it's entered after its replacement, or dated in another month than its bill.

## The journal
A line's `coding` has 1 to 20 shares, each with its own pair of `ledger_account` and `cost_centre`, and a `percent` above zero with up to three places. They sum to 100. A code is 1 to 20 of A-Z, 0-9 and `-`. A line with no coding posts to `UNCODED`/`UNCODED`, as all do in the months that were closed before there were journals.

A closing reverses the last one's accruals where they were posted. It then debits each line's accrual and the month's invoices by its present coding, and credits the two control accounts. So recoding moves the open accrual, and leaves earlier invoices alone. With `"is_correction":true`, the next closing also takes those back, even for a finished line, and splits all of them as one amount. Each share's part is rounded toward zero, and the leftover cents go to the largest remainders, or on a tie to the first share.

These are single runs on four cores. Other writes wait for a closing, and get 503 after 30 seconds. Once the books have 1,000 lines, a closing has Postgres `analyze` the tables that it reads, so its time doesn't depend on how they grew. That needs the database's role to own them, and waits for any `vacuum` that you're running on one.

| 100,000 lines that all post | Closing | A page of `/draft/journal` |
|-|-|-|
| With no coding | 16 s, where it took 12 s with no journal | 1 s |
| Split 20 ways over 10,000 pairs, beside 100,000 flagged milestones | about 2 minutes | 8 s |
| Split 20 ways over 2,000,000 pairs | about 2.5 minutes | 5 s |

## What's proved, and what isn't
A number in brackets names a rule in NOTES.md. The sentence before it says which part of that rule is covered.

**The proofs cover arithmetic, one line at a time, and take their inputs on trust.** They don't cover which confirmation, invoices, final mark and codings are read for a closing, or saving its results. Nor do they cover which figures go in which total, the control accounts, that a journal balances, that a closing always succeeds, the reports or who may do what. The database's checks and the tests are listed after the proofs.

**Proved,** of a line's figures at a closing:
- Once a line is fully invoiced, its expenses from all of its closings add up to its invoices exactly. [3]
- `unbilled` is what's received and not billed, or nothing once the line is marked as final. The accrual is that share of the line's amount, to the nearest cent. It's never negative or more than the line's amount. [5]
- A service is ordered for every day from its first to its last, and a day counts as received from the closing of the month that it falls in. Goods cost their quantity times their unit price, to the nearest cent.
- `cleared` is the opening accrual, less the price of whatever part of it is still unbilled. Billing a part of what was accrued clears that part's price, to within a cent, and a final mark clears it all. Nothing counts as `cleared` without a new invoice or a final mark. [5]
- A month costs nothing if it leaves what's received, what's billed and the final mark as they were.
- A milestone is accrued no further than it's confirmed. From the month when it's due, it's flagged exactly when it's not fully confirmed, however much is billed, and `unconfirmed` is the price of the rest. A final mark excuses just the part that was never billed. [4]
- A line is left out of a closing exactly when it's fully invoiced, isn't flagged, has no accrual, and its invoices' total hasn't changed since its last closing. [4, 8]

**Proved,** of what one closing posts for a line. A "pair" is a ledger account with a cost centre.
- When an amount is split by a coding, the parts add up to it exactly, and each is less than a cent from its exact share. Which shares get the leftover cents is only tested.
- The line's postings add up to its expense, and none is zero. [10]
- The last accrual is taken off each pair to the cent, however the line is recoded, and the new one is split by the present coding. So once the accrual is gone, a pair holds only invoices. [12]
- The month's invoices are split by the present coding. After a correction, all of the line's invoices are.

Those are proofs about a single closing. They assume that the earlier closings left the line's invoices and its last accrual in the ledger, and nothing else.

**Also proved:**
- The month that's chosen for a document is its own if that's open, and otherwise the first open one. [2]
- Adding an amount to a month's total is exact, and is refused only if the sum is too large to hold.

**Checked by the database at every commit,** for any route or other program. These are checks at run time, and not proofs:
- A closed month's totals and figures can't be changed, deleted or added to, and it can't be reopened. [1]
- A document is stored in its own month if that's open, and otherwise in the first open one. It can't then be changed or deleted, and a line's terms can't be changed. Another program could still add an item to an invoice, in an open month. [1, 2]
- The first open month moves on by one month at a time, and only together with that month's closing. A month's totals are the sums of its figures, and it leaves out only finished lines, so never one that should be flagged. [4, 8]
- Each closing is worked out again in SQL, from the stored terms, confirmations, invoices and final marks. Each line's received and unbilled quantities, accrual, invoiced amounts, flag and `unconfirmed` have to agree, and its stored expenses have to equal its invoices plus its accrual. How the change in the accrual is split into `cleared` and `accrued` isn't checked there. [3, 4, 5]
- Each closing has a journal that balances, and whose rows with a cost centre net to the month's expense. Each of those rows is the net of its pair's postings, and each line's postings add up to its expense. Whether they went to the right pairs and control accounts isn't checked there. [10]
- A closed month's journal, postings and codings can't be changed, deleted or added to. When a vendor or a description changes, the database saves the old one for the closed months' postings, and that can't be changed or deleted. Another program could still add a false one, or change an order's `reference`, which no route does. [11]
- In every month, a line's billed quantity and amount are at least zero, and within the limits that the proofs assume.
- A vendor's invoice number is used once, as the server has spelled it for comparing. Nor can it be one that the server took for that vendor when it fixed an order. Invoices that an older build accepted as different are kept. [6]
- A confirmation is in the name of the order's owner, and the first admin has no stored token. [7]

Months that were closed before a check was added aren't checked again, except that each figure's columns add up. They keep the flags that they were closed with.

**Only tested:**
- Both reports, a line's figures between closings, and the month from which a final mark counts. Generated histories compare those, and every figure and total, with a separate model of the books. They have two owners, several orders with generated terms, handovers, credit notes and invoices with several items, and they cross a new year and often a leap day. Other tests start from what was really delivered. They check that the stale report has just the deliveries whose bills are overdue, and that an owner's month is low just when they confirmed too few, whatever the vendor charged or delivered past the order [9], and however much of it was billed in time. A price can still decide whether a month is judged at all, which is that rule's one exception. Another gives two owners the same history, apart from bills that are credited in full, and expects the same report [15].
- Which pairs and control accounts a closing posts to, and that the draft shows the same. The generated histories also recode and correct lines and change the control accounts. They compare every journal and posting with a model that remembers where each cent went, and end by checking that no cent is left behind [12]. Examples cover paging, the CSV, and the journals of months that an older build closed.
- Fixing a vendor or a description. The generated histories do both, and the books still have to agree with the models, which know no text [13]. They check that each closed posting keeps its text [11], and that no invoice is accepted again after a fix [6]. Examples cover the limits, refusals and other orders [14], and fixes that race a closing or an invoice.
- Which vendors and numbers are the same [6], and that blank text is refused. Generated spellings are entered on a database that has an older build's invoices, with fixes in between, and just the new invoices have to be accepted.
- Who may see and do what [7]. Every route is tried as another owner, before and after closings, and two tests check that no reply to one owner depends on another's figures. Ids are counted up for everyone together, so an owner can tell how many orders, lines and confirmations others have entered.
- Retries, crashes, and writes that race a closing, both simulated and on two real copies of the server.
- Size. A script runs two real copies of the server with the largest orders, invoices and credit notes, a line with 50,000 bills, and thousands of flagged milestones and of lines that are split 20 ways. It then fixes the vendors of the largest orders and of that line. Another corrects lines that were recoded in each of 100 months. slow/hundred_thousand_lines.sh runs the first with 100,000 lines of each kind. By hand, after a year in which each of 20,000 lines was billed late every month, the report on owners took about 6 seconds, and the stale report about 2.
- That a closing takes about as long however the books grew. A script draws small pasts, loads 9,000 lines into each, and compares the pages that their closings read with fresh books'. Two in slow/ compare the times, with up to 160,000 lines.
