# Reviews

## 2027-01-07, of 45ea5fc
One bug, in the report on owners. I found none in the closings, the journal, access, or the fixes to vendors and descriptions.

### What I tried
All of it ran against the built server and Postgres.
- Six random histories of 26 months, with credit notes, final marks, recodings, corrections and fixes. Every expense, accrual, flag, posting, journal and stale report agreed with a model of my own. Each draft matched its closing, and closed postings kept their text.
- Odd text, numbers, dates, ids and page keys, strangers and other owners, and repeats with an `Idempotency-Key`. Nothing got a 500 or another's data.
- Two copies of the server: drafts read during closings, eight closings of one month at once, 600 invoices and vendor fixes racing, and `kill -9` around a closing. Nothing was lost or counted twice.
- 24,000 lines on 4,020 orders, through 12 closings and 240,000 late bills. A closing took about 5 s, and no read over 4 s.
- The gaps that README.md and NOTES.md name, apart from totals near 9 * 10^16, a token that's replaced while its write waits, rule 9's exception, and older builds.

### Bug: a mistaken bill that has been credited in full still changes the verdict on an owner
Open the books at 2026-01. For each of January, February and March, with every document dated the 20th of that month:
1. Enter a new order for 200 goods at 10. Its owner confirms 100.
2. Enter a mistaken bill of 100 for 1,000, and close the month.
3. Enter a credit note of -100 for -1,000, and the real bill of 102 for 1,020.

Then `GET /reports/owner-estimates`.

**Right answer:** each month has `estimated` 1000.00 and `billed_at_order_price` 1020.00, and isn't too low, since the owner missed 2%. NOTES.md says that the report "goes by what was confirmed, even if a final mark or a bill that's since been credited kept that from being accrued". It's also what the program says without the mistaken bill and its credit note.

**What it did:** each month has `estimated` 0.00, `billed_at_order_price` 20.00 and `is_too_low`, and the owner `is_regularly_low`.

It also hides an owner who is low. If the owner confirms 70 and the real bill is for 100, they should be regularly low, with 700.00 against 1000.00. With the same mistaken bill and credit note, they aren't in the report at all.

### For the owner to decide
I saw each of these. They follow README.md or NOTES.md, but could hurt a user.
1. **A tiny miss counts as too low when most was billed in time.** An owner confirms 100, 100 are billed before the closing, and 2 more after it. The report compares 0.00 with 20.00, and three such months make them regularly low. If all 102 are billed late, they aren't. Should the 5% be of the whole month's deliveries?
2. **A credit note's date can blame an owner who was exactly right.** 100 are confirmed and billed in time, at a wrong price. After the closing, the bill is credited and issued again. If the credit note's `delivered_on` is the day it was issued, the month is too low, with 0.00 against the whole bill. README.md warns of such dates only for the stale report.
3. **The stale report can hide a missing bill month after month.** A service of 3,650 for 2026 never gets January's bill, and each later month is billed before the one before it closes. The report was empty after June's and July's closings, and showed 10.00 after May's. It showed the 310.00 only once no open month had a bill. You accepted that a gap is hidden "until that month closes", but by then the next bill may hide it again.
4. **After a vendor is fixed, an invoice can still count twice, on another order.** A-1 is entered on an order of "Acme Ltd" and again on one of "Acme Ldt". Fixing the second succeeds with no warning, and both count. And if only some of a renamed vendor's orders are fixed, an invoice on one that wasn't is accepted again on one that was.
5. **A fix can block two vendors' real invoices.** Birch's order is entered as Cedar's, billed as 1001, and then fixed. Cedar's own 1001 now gets 409, as does a 1001 on Birch's other orders (the open question in NOTES.md). Either has to be entered under a made-up number.
6. **A second recoding drops a correction without a word.** Recode a billed line with `is_correction`, and then mend a typo in that coding without repeating the flag. The earlier invoices stay on the old account.
7. **A mistyped first month can't be put right.** `POST /books` accepts `0026-01`, and a second call gets 409. It would take 24,000 closings, or a new database, to reach 2026.
8. **Another program can change the text of closed postings.** With psql, I added a false former vendor and changed an order's `reference`, and January's postings showed both. Changing its figures or deleting its postings was refused.

## 2027-01-07, of 4a8464f
One bug, in how long a closing takes. I found no new wrong figure or lost data. No code has changed since the review above, so its bug is still open.

### What I tried
All of it ran against the built server and Postgres 15, and looked where that review didn't.
- Books of 10,000 to 160,000 lines, with Postgres's statistics taken at different points as they grew. Steady books of 20,000 lines closed in about 4 s for seven months.
- Upgrades from 6661334, b444d52 and 3fb2558, each alone and all in turn, in eight random histories. Closed figures didn't change, no old invoice was accepted again, and a last correction left no cent on another account. Drafts matched their closings at one journal row to a page.
- Cutting the database's connections at five points in a closing, retrying with the same `Idempotency-Key`, and hanging up on a closing. Each month closed once, and whole.
- A month of 9.3 * 10^16, which got 409, and closed once it was credited down to 9.2 * 10^16. I didn't get to corrections of that size.
- An order of 1,000 lines with 20 shares each, a token that's replaced while its write waits, and rule 9's exception. They behave as NOTES.md says.
- Deposits, returns, deliveries past the order, documents that come out of order, and vendors' names in other alphabets.

### Bug: after a small first year, the first large closing takes minutes, or times out
This is a company that tries the service on a few orders, and then loads the rest. Use a new database with Postgres's defaults, and make every line `{"method":"service","description":"s","amount":7300,"starts_on":"2025-01-01","ends_on":"2026-12-31"}`.
1. Open the books at 2025-01, enter one order of 5 lines, and close all 12 months of 2025.
2. Wait 75 s. That stands for the time between real closings, in which Postgres samples the tables by itself.
3. Enter 100 orders of 1,000 lines, and wait 75 s again.
4. `POST /months/2026-01/close`.

**Right answer:** it closes in about 20 s. README.md gives 16 s for 100,000 lines with no coding, and the same orders took 21 s here in books that were opened at 2026-01.

**What it did:**

| Lines in 2025 | Lines added | Closing 2026-01 | Closing 2026-02 |
|-|-|-|-|
| No such year | 100,000 | 21 s | 18 s |
| 20 | 100,000 | 117 s | 20 s |
| 5 | 100,000 | 392 s | 20 s |
| No such year | 160,000 | 32 s | 27 s |
| 5 | 160,000 | 503 after 601 s, and the same on a second try | Not reached |

In the last case January stayed open, so no later month could close. In each slow case, a write that was sent during the closing got 503 after 30 s, though `GET /draft` had taken under 2 s. These are single runs on four cores, and the two with 5 lines ran side by side.

At 20,000 added lines it only doubles the time, from 5 s to about 10 s, even with `analyze` just before the closing. I saw that after a year of 5 to 50 lines, and not after one of 100, or after half a year.

### For the owner to decide
I saw each of these. They follow README.md or NOTES.md, or neither rules them out, but they could hurt a user.
1. **A vendor's extra unit can clear an owner who is regularly low.** An owner confirms 70 of 100 in three months. In four more they confirm all 100 of an order, which are billed in time. They're regularly low. If the vendor then bills one unit past each of those four orders, late, the months show as 0.00 against 0.00 and count as judged, and the owner no longer is.
2. **A month that's confirmed exactly and billed in time earns nothing.** An owner with nine such months, and three that were 10% low, is regularly low, on three months out of three.
3. **A deposit that's entered late blames the owner.** No work has begun on a milestone, so its owner rightly confirms nothing. A 30% deposit that's dated in January is entered after January's closing. The month is too low, with 0.00 against 300.00, and three of those make them regularly low.
4. **A correction with an earlier date is accepted, and has no effect.** An owner confirms 100 as of January 31 by mistake, and then the true 10 as of January 20. That gets 201, and January accrues 100. Likewise, a 10 that was misdated in December overrides June's 60 when December closes, and takes 500.00 off the expense.
5. **A final invoice drops the accrual for an earlier bill that's still to come.** 50 are received in January and 30 in February, at 10. February's bill comes first, with `is_final`. February's expense is -200.00, the stale report is empty, and January's 500.00 is booked again when its bill comes. Crediting a mistaken final invoice in full also leaves its line with no accrual, and out of the draft.
6. **Vendors' names that read the same can count as two.** One invoice number was accepted on orders of both "Acme Ltd" and "Acme Ltd" with a no-break space, as text that's pasted from a PDF may have. So it was with a doubled space, with a leading byte order mark, and with the Turkish "Yılmaz" and "YILMAZ", which differ only in case.
7. **Replacing a leaked token doesn't stop a closing that's waiting for its turn.** The old token already got 401 on a read, and its closing still got 201. A closing can't be undone.
