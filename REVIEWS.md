# Reviews

## 2027-01-07, of 45ea5fc
One bug, in the report on owners. I found none in the closings, the journal, access, or the fixes to vendors and descriptions.

### What I tried
All of it ran against the built server and Postgres.
- Six random histories of 26 months, with credit notes, final marks, recodings, corrections and fixes. Every expense, accrual, flag, posting, journal and stale report agreed with a model of my own. Each draft matched its closing, and closed postings kept their text.
- Odd text, numbers, dates, ids and page keys, strangers and other owners, and repeats with an `Idempotency-Key`. Nothing got a 500 or another's data.
- Two copies of the server: drafts read during closings, eight closings of one month at once, 600 invoices and vendor fixes racing, and `kill -9` around a closing. Nothing was lost or counted twice.
- 24,000 lines on 4,020 orders, through 12 closings and 240,000 late bills. A closing took about 5 s, and no read over 4 s.
- The gaps that README.md and NOTES.md name, apart from totals near 9 * 10^16, a token that's replaced while its write waits, rule 9's exception, and older builds.

### Bug: a mistaken bill that has been credited in full still changes the verdict on an owner
Open the books at 2026-01. For each of January, February and March, with every document dated the 20th of that month:
1. Enter a new order for 200 goods at 10. Its owner confirms 100.
2. Enter a mistaken bill of 100 for 1,000, and close the month.
3. Enter a credit note of -100 for -1,000, and the real bill of 102 for 1,020.

Then `GET /reports/owner-estimates`.

**Right answer:** each month has `estimated` 1000.00 and `billed_at_order_price` 1020.00, and isn't too low, since the owner missed 2%. NOTES.md says that the report "goes by what was confirmed, even if a final mark or a bill that's since been credited kept that from being accrued". It's also what the program says without the mistaken bill and its credit note.

**What it did:** each month has `estimated` 0.00, `billed_at_order_price` 20.00 and `is_too_low`, and the owner `is_regularly_low`.

It also hides an owner who is low. If the owner confirms 70 and the real bill is for 100, they should be regularly low, with 700.00 against 1000.00. With the same mistaken bill and credit note, they aren't in the report at all.

### For the owner to decide
I saw each of these. They follow README.md or NOTES.md, but could hurt a user.
1. **A tiny miss counts as too low when most was billed in time.** An owner confirms 100, 100 are billed before the closing, and 2 more after it. The report compares 0.00 with 20.00, and three such months make them regularly low. If all 102 are billed late, they aren't. Should the 5% be of the whole month's deliveries?
2. **A credit note's date can blame an owner who was exactly right.** 100 are confirmed and billed in time, at a wrong price. After the closing, the bill is credited and issued again. If the credit note's `delivered_on` is the day it was issued, the month is too low, with 0.00 against the whole bill. README.md warns of such dates only for the stale report.
3. **The stale report can hide a missing bill month after month.** A service of 3,650 for 2026 never gets January's bill, and each later month is billed before the one before it closes. The report was empty after June's and July's closings, and showed 10.00 after May's. It showed the 310.00 only once no open month had a bill. You accepted that a gap is hidden "until that month closes", but by then the next bill may hide it again.
4. **After a vendor is fixed, an invoice can still count twice, on another order.** A-1 is entered on an order of "Acme Ltd" and again on one of "Acme Ldt". Fixing the second succeeds with no warning, and both count. And if only some of a renamed vendor's orders are fixed, an invoice on one that wasn't is accepted again on one that was.
5. **A fix can block two vendors' real invoices.** Birch's order is entered as Cedar's, billed as 1001, and then fixed. Cedar's own 1001 now gets 409, as does a 1001 on Birch's other orders (the open question in NOTES.md). Either has to be entered under a made-up number.
6. **A second recoding drops a correction without a word.** Recode a billed line with `is_correction`, and then mend a typo in that coding without repeating the flag. The earlier invoices stay on the old account.
7. **A mistyped first month can't be put right.** `POST /books` accepts `0026-01`, and a second call gets 409. It would take 24,000 closings, or a new database, to reach 2026.
8. **Another program can change the text of closed postings.** With psql, I added a false former vendor and changed an order's `reference`, and January's postings showed both. Changing its figures or deleting its postings was refused.
