# Month-end purchase accruals

Accountants have to put each cost in the month that it belongs to, even when its bill comes later. This HTTP service keeps those books in Postgres. At each month's closing it books an *accrual*, which is an estimate of what has been received and not yet billed, and it clears that estimate as the invoices arrive. A closed month never changes.

## How it works
An accountant enters each purchase order, and names its *owner*, who confirms its progress. Each line of an order has one of three methods.

| A line's `method` | is measured in | and counts as received |
|-|-|-|
| `goods` | `quantity` | as its owner confirms |
| `service` | `days` | day by day through its term, with no confirmation |
| `milestone` | `percent` | as its owner confirms |

A closing accrues what's received and not yet billed, at the order's price. A month's expense is its invoices plus the change in the accrual. Once a milestone is due, each closing *flags* the part that its owner hasn't confirmed, even if that's been billed.

An invoice says how much of a line it covers, and when that was delivered. It lands in the month of the delivery, or in the first open month if that one is closed. A line is *fully invoiced* once its invoices cover all that was ordered, at whatever price. If no more will come, as after a short delivery, an accountant marks the line as *final*. That makes it fully invoiced too, and releases its accrual.

Each closing comes with a *journal* for the general ledger. A line's *coding* says which ledger accounts and cost centres bear its cost, and in what shares. A *posting* is one line's amount for one such pair of account and cost centre, and the journal adds the postings up.

## Close your first month
You need Stet, curl, and Postgres 14 or later. These commands build the server, and start it on 127.0.0.1:8080 with a new database for trying it out. Its log goes to tmp/server.log. The last line defines `api`, which takes a token, a path and, for a POST, a body.

    stet build
    export ADMIN_TOKEN=$(openssl rand -hex 16)
    DATA=$(mktemp -d) kit/bin/with-database tmp/main > tmp/server.log 2>&1 &
    until curl -s -o /dev/null 127.0.0.1:8080/healthz; do sleep 1; done
    api() { curl -s "127.0.0.1:8080$2" -H "Authorization: Bearer $1" ${3:+--json "$3"}; echo; }

The admin can do an accountant's work. Give Ann an account and a token, open the books at July 2026, and enter an order that she owns.

    api $ADMIN_TOKEN /accounts '{"name":"Ann","role":"owner"}'
    ANN=$(api $ADMIN_TOKEN /accounts/2/token '{}' | cut -d'"' -f4)
    api $ADMIN_TOKEN /books '{"first_open_month":"2026-07"}'
    api $ADMIN_TOKEN /orders '{"reference":"PO-1","vendor":"Acme","owner_id":2,"lines":[
      {"method":"goods","description":"Chairs","quantity":10,"unit_price":100,
        "coding":[{"ledger_account":"6100","cost_centre":"OPS","percent":100}]},
      {"method":"service","description":"Cleaning","amount":920,"starts_on":"2026-07-01","ends_on":"2026-09-30"},
      {"method":"milestone","description":"Design","amount":5000,"due_on":"2026-07-15"}]}'

Ann confirms that six chairs have come. A closing can't be undone, so look at its draft first. That accrues 910.00, which is 600.00 for the chairs and 310.00 for 31 days of cleaning, and it flags the design.

    api $ANN /lines/1/confirmations '{"as_of":"2026-07-20","quantity":6}'
    api $ADMIN_TOKEN /draft
    api $ADMIN_TOKEN '/draft/figures?is_flagged=true'

Close the month, and fetch its journal.

    api $ADMIN_TOKEN /months/2026-07/close '{}'
    api $ADMIN_TOKEN /months/2026-07/journal.csv

The cleaning has no coding, so it's posted to `UNCODED`:

```text
date,ledger_account,cost_centre,debit,credit
2026-07-31,6100,OPS,600.00,0.00
2026-07-31,ACCRUALS,,0.00,910.00
2026-07-31,UNCODED,UNCODED,310.00,0.00
```

Now a bill comes for ten chairs that were delivered in July. It lands in August, whose draft shows the 600.00 as `cleared`. The owner estimates report shows that Ann's July was too low. The last command stops the server.

    api $ADMIN_TOKEN /invoices '{"number":"A-1","items":[
      {"line_id":1,"delivered_on":"2026-07-20","quantity":10,"amount":1040}]}'
    api $ADMIN_TOKEN /draft
    api $ADMIN_TOKEN /reports/owner-estimates
    kill $!

## Routes
The roles are `owner`, `accountant` and `admin`, and each may call the routes of those before it. An owner sees only their own orders.

| Route | Role | What it does |
|-|-|-|
| `POST /accounts`, `POST /accounts/:id/token` | admin | Adds an account, or replaces its token. Account 1's is `ADMIN_TOKEN`, so change that instead |
| `GET /accounts` | accountant | Lists the accounts |
| `POST /books` | accountant | Opens the books, once |
| `GET /books` | owner | Shows the first open month |
| `GET /books/ledger`, `PUT /books/ledger` | accountant | Shows or sets the `accrual_account` and the `invoice_account`, which differ, and start as `ACCRUALS` and `INVOICES` |
| `POST /orders`, `PUT /orders/:id/owner` | accountant | Enters an order, or gives it a new `owner_id` |
| `PUT /orders/:id/vendor`, `PUT /lines/:id/description` | accountant | Fixes an order's `vendor`, or a line's `description` |
| `GET /orders`, `/orders/:id`, `/lines/:id` | owner | Shows orders, and each line's `coding`, `open_accrual` and `expense` so far |
| `PUT /lines/:id/coding` | accountant | Gives a line a new `coding`, with an optional `is_correction` |
| `POST /lines/:id/confirmations` | the order's owner | Confirms the **total** `quantity` or `percent` done, `as_of` a day |
| `GET /lines/:id/confirmations`, `/lines/:id/figures` | owner | Lists a line's confirmations, or its closed months |
| `POST /invoices` | accountant | Enters an invoice, or with negative numbers a credit note. An item with `"is_final":true` marks its line as final |
| `GET /invoices/:id`, `/lines/:id/invoices` | accountant | Shows an invoice, or a line's items |
| `PUT /lines/:id/final`, `DELETE /lines/:id/final` | accountant | Says that no more invoices will come, which releases the accrual, or takes that back |
| `GET /draft`, `/draft/figures` | accountant | Shows what closing the first open month would book |
| `GET /draft/journal`, `/draft/postings` | accountant | Shows what it would post to the ledger |
| `POST /months/:month/close` | accountant | Closes the first open month for good, once it has ended |
| `GET /months`, `/months/:month`, `/months/:month/figures` | accountant | Shows closed months' totals, or one's lines |
| `GET /months/:month/journal`, `/months/:month/journal.csv` | accountant | Lists a closed month's net `debit` or `credit` for each account and cost centre, or gives all the rows as CSV |
| `GET /months/:month/postings` | accountant | Lists each line's net `amount` for each pair, debits positive. `?ledger_account=` and `?cost_centre=` narrow it, and the draft's too |
| `GET /reports/stale-accruals` | accountant | Lists the accruals that have waited too long for their bills |
| `GET /reports/owner-estimates` | accountant | Shows which owners regularly confirm too little |

A list comes in pages of up to 200 `items`. Pass `?limit=` with a number from 1 to 200 for the size that you want, and pass a page's `next` as `?after=` to get the following one. The owner estimates report and the CSV come whole.

A write that's repeated with the same `Idempotency-Key` header gets the first reply, except for a new token.

In a month's figures, `unbilled` is the quantity that's accrued, `cleared` is the part of the opening accrual that invoices or a final mark replaced, and `unconfirmed` is the price of the flagged work. The closing accrual is `opening_accrual - cleared + accrued`, and `expense` is `invoiced - cleared + accrued`. Add `?is_flagged=true` to a month's or the draft's figures to see just the flagged milestones.

The next three sections have what you should know before you rely on the service. NOTES.md has the finer rules and the limits on sizes.

## Duplicate invoices, and fixing names
A vendor's invoice number is accepted once, and then gets 409 with `duplicate_invoice`. Vendors and invoice numbers are kept as they're given, and compared without regard to case, surrounding spaces, U+FEFF or U+200B. Any run of white space counts as one space, and i, ı, I and İ count as one letter. Other look-alikes count as different, such as a Cyrillic А and a Latin A, or a dash and a hyphen, so an invoice that's entered both ways counts twice. A vendor, invoice number, reference or description with nothing but white space and those two marks gets 400.

You can fix an order's vendor or a line's description at any time. That changes no amount and no other order. The new text shows at once, except in closed months' postings and on invoices that are already entered, which read as they did. The order's invoices can't be entered again in the new vendor's name, on any of that vendor's orders.

## The journal
A line's `coding` has 1 to 20 shares, each with its own pair of `ledger_account` and `cost_centre`, and a `percent` above zero with up to three places. They sum to 100. A code is 1 to 20 of A-Z, 0-9 and `-`. A line with no coding posts to `UNCODED`/`UNCODED`. Each share's part is rounded toward zero, and the leftover cents go to the largest remainders, or on a tie to the first share.

A closing reverses the last one's accruals where they were posted. It then debits each line's accrual and the month's invoices by its present coding, and credits the two *control accounts*, which are set at `/books/ledger`. So recoding a line moves its open accrual, and leaves its earlier invoices alone. With `"is_correction":true`, the next closing also takes those back, even if the line is fully invoiced, and splits all of them as one amount.

## The reports
**The stale accruals report** lists the accruals that have waited for their own bills through three more closings, or through as many as `?months=` says, from 0 to 1,200. It goes by each bill's `delivered_on`, so it shows a month whose bill never came even if later months were billed. A bill that's dated in another month than its delivery can mislead it. It ignores invoices and credit notes that are dated in an open month, so its `open_accrual` can differ from the line's own.

**The owner estimates report** looks at the lines that were billed late in the last 12 closed months, or in as many as `?months=` says, from 1 to 120. For each owner and month, `estimated` is what was confirmed or billed in time, and `billed_at_order_price` is all that's been billed for that month's deliveries. Both are at the order's price, and `invoiced` is what those bills and their credit notes really came to. A month is too low if `billed_at_order_price` is more than 5% over `estimated`. An owner `is_regularly_low` if at least three of their months in the report are too low, and those are at least half.

A credit note names no bill, so this report takes it to cancel the quantity of the latest bills that were entered before it, for the same line and month of delivery. What's billed again after the closing is late, even if only the price was wrong. So a credit note misleads the report if it's entered after its replacement, or dated in another month than its bill.

## Running it in production
Run the program with `DATABASE_URL` and `ADMIN_TOKEN`, and if you need them `HOST`, `PORT` and `HOSTS`, which lists the names that it answers to. The database's encoding has to be UTF8. The program creates its own tables, and several copies can share them.

Other writes wait for a closing, and get 503 after 30 seconds. Once the books have 1,000 lines, a closing has Postgres `analyze` the tables that it reads, so its time doesn't depend on how they grew. For that, the database's role has to own the tables, and the closing waits for any `vacuum` that you're running on one.

These times are from single runs on four cores.

| 100,000 lines that all post | Closing | A page of `/draft/journal` |
|-|-|-|
| With no coding | 16 s | 1 s |
| Split 20 ways over 10,000 pairs, beside 100,000 flagged milestones | about 2 minutes | 8 s |
| Split 20 ways over 2,000,000 pairs | about 2.5 minutes | 5 s |

After a year in which each of 20,000 lines was billed late every month, the owner estimates report took about 6 seconds, and the stale accruals report about 2.

### Upgrading from an older build
- If the older build compares vendors by case and surrounding spaces alone, stop it before you start this one, since it could accept an invoice twice. It won't start again on that database.
- Once this build has started on a database, a build from before journals can't close a month there. The months that it had closed read as `UNCODED`.
- Two invoices that an older build accepted both count, even if they now compare as the same. Blank text that it accepted stays, and an order with a blank vendor can still be billed.
- Months that were closed before one of the database's checks was added aren't checked again, except that each figure's columns add up. They keep the flags that they were closed with.

## What's proved, and what's only tested
The proofs cover the arithmetic for one line at a time. The database checks much of what's saved, at every commit. The rest is only tested. To run the proofs and the tests, use `stet prove` and `stet test --scripts`.

### Proved
These hold for a line's figures:
- Once a line is fully invoiced, its expenses from all of its closings add up to its invoices exactly.
- `unbilled` is what's received and not billed, or nothing once the line is marked as final. The accrual is that share of the line's amount, to the nearest cent, so it's never negative or more than that amount.
- A service is ordered for every day from its first to its last, and a day counts as received from the closing of its month. Goods cost their quantity times their unit price, to the nearest cent.
- `cleared` is the opening accrual, less the price of whatever part of it is still unbilled. Billing a part clears that part's price, to within a cent, and a final mark clears it all. Nothing counts as `cleared` without a new invoice or a final mark.
- A month costs nothing if it leaves what's received, what's billed and the final mark as they were.
- A milestone is accrued no further than it's confirmed. From the month when it's due, it's flagged exactly when it's not fully confirmed, and `unconfirmed` is the price of the rest. A final mark excuses just the part that was never billed.
- A line is left out of a closing exactly when it's fully invoiced, isn't flagged, has no accrual, and its invoices' total hasn't changed since its last closing.

These hold for what one closing posts for a line, if the earlier ones left just its invoices and its last accrual in the ledger:
- When an amount is split by a coding, the parts add up to it exactly, and each is less than a cent from its exact share.
- The line's postings add up to its expense, and none is zero.
- The last accrual is taken off each pair to the cent, however the line is recoded. So once the accrual is gone, a pair holds only invoices.
- The new accrual and the month's invoices are split by the present coding. After a correction, all of the line's invoices are.

It's also proved that the month that's chosen for a document is its own if that's open, and otherwise the first open one. Adding an amount to a month's total is proved to be exact, and to be refused only if the sum is too large to hold.

The proofs take their inputs on trust. They don't cover reading a line's documents, saving its results, which figures go in which total, or that a closing always succeeds.

### Checked by the database
These are checks at run time, and not proofs. They bind every route, and any other program that writes to the database. src/database/rules.stet has them.
- A closed month can't be reopened, and its totals, figures, journal, postings and codings can't be changed, deleted or added to. The vendors and descriptions that its postings had are saved when they change. Another program could still save a false one, or change an order's `reference`.
- Months close one at a time, in order. A closing's totals are the sums of its figures, and it leaves out no line that has anything to book or to flag.
- Each closing is worked out again in SQL from the stored documents. Each line's received and unbilled quantities, accrual, invoiced amounts, flag and `unconfirmed` have to agree, and its expenses have to equal its invoices plus its accrual. How the change in the accrual is split into `cleared` and `accrued` isn't checked there.
- Each journal balances, and its rows with a cost centre net to the month's expense. Each of those is the net of its pair's postings, and each line's postings add up to its expense. Whether they went to the right pairs and control accounts isn't checked there.
- A document is stored in its own month if that's open, and otherwise in the first open one. It can't then be changed or deleted, and nor can a line's terms be changed. Another program could still add an item to an invoice, in an open month.
- In every month, a line's billed quantity and amount are at least zero, and within the limits that the proofs assume.
- A vendor's invoice number is used once, as the server has spelled it for comparing, and can't be one that a fix took for that vendor.
- A confirmation is in the name of the order's owner, and the first admin has no stored token.

### Only tested
- **The books as a whole.** Generated histories compare every figure, total, posting and journal with separate models. Only tests cover a line's figures between closings, the month from which a final mark counts, which shares get the leftover cents, which codings and control accounts a closing reads, and that the draft shows what the closing books.
- **Both reports.** The histories compare them with the model, and other tests start from what was really delivered. Those check that just the overdue deliveries are stale, and that an owner is low just when they confirmed too few, whatever the vendor charged, or billed and then credited.
- **Duplicates and fixes.** Tests draw spellings of vendors and numbers, across an upgrade and fixes. They check that just the new invoices are accepted, that blank text is refused, and that a fix changes no amount and no closed posting.
- **Who may see and do what.** Every route is tried as another owner, and two tests check that no reply to one owner depends on another's figures. Ids are counted up for everyone together, so an owner can tell how many orders, lines and confirmations others have entered.
- **Retries, crashes, and writes that race a closing.** These are simulated, and the races also run on two real copies of the server.
- **Size.** The scripts in test/ run the built server with the largest orders and invoices, and check that a closing reads about as much however the books grew. Those in slow/ go up to 160,000 lines and compare times too, and are run by hand.
