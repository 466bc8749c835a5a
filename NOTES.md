# Notes

## Open questions about the spec
None.

## Rules that must always hold
1. A closed month's figures never change, including its flags.
2. A late document lands in the first open month, and is never lost.
3. Once a line is fully invoiced, its expense across all months equals its invoices exactly.
4. Milestone work that its owner hasn't confirmed is never accrued. A milestone that's due is flagged
   until its owner confirms it, however much is billed. A final mark excuses only work that was never
   billed.
5. We accrue what was received and not yet billed: never less than nothing, never more than the
   order is worth, and never something that an invoice already covers.
6. No invoice is counted twice, though its vendor or number is spaced or capitalised differently, or
   its order's vendor has been fixed since.
7. Only an order's owner confirms its progress, only accountants keep the books, and an owner sees
   nobody else's orders.
8. Months close one at a time, and none is skipped. A closing has every line that isn't finished,
   and its totals are the sums of its figures.
9. A vendor's price never changes the verdict on an owner. The one exception is that the report skips
   a line that the month's closing left out, and once a line is fully invoiced, that can turn on
   amounts alone, as when a rebate lands in that month or its bills were free.
10. Every journal balances to the cent, and its rows with a cost centre net to the month's `expense`.
11. A closed month's journal and postings never change, including a posting's vendor and description.
12. Once a line's accrual is gone, no cent of it is left on any account or cost centre, however it was
    split or recoded.
13. Fixing a vendor or a description moves no money: every accrual, expense and flag is what it would
    have been.
14. A fix that's refused changes nothing, and one that's accepted changes no other order.
15. A bill that's credited in full before another is entered changes no verdict on an owner, unless it
    changed which lines a closing had.

## Other rules
- There's one company and one currency. Amounts have two decimal places, unit prices four, and
  quantities three. Rounding is to the nearest cent, with halves going up.
- A line or an invoice's item is for at most 100,000,000,000 and a quantity of 1,000,000,000. An
  order or an invoice has at most 1,000 lines, and a request at most 1 MiB. An invoice is refused if
  it would take a line's total, in any month, past 10^16 or a quantity of 10^14.
- A month can't be closed while one of its totals, postings or journal rows is past about 9 * 10^16,
  and the report on owners fails if the invoices that it counts for one owner's month are. Nothing
  limits how many documents there are.
- "Today" is the date at UTC+14, so that nobody's own date is in the future. A document can't be
  dated after it, and a month can be closed once it's past.
- An order's reference is unique, just as it's spelled. It can't be edited, and nor can a line's
  quantities, prices or dates: mark a wrong line as final, and enter another order. An order that's
  entered late catches up in the first open month.
- A vendor or a description can be fixed at any time, even on an order that's billed or finished. It
  has the limits of a new order's, and is kept just as it's given.
- Any account can own an order, and an accountant can hand one to a new owner. An accountant or an
  admin can't confirm someone else's.
- Standing in for an owner needs no second person's approval: an accountant can hand an order to
  themselves, and an admin can take a new token for its owner.
- Ids are counted up for everyone together, so it's no secret how many orders there are.
- A service accrues by the calendar alone, and its owner confirms nothing.
- An owner can't confirm more than was ordered. An invoice may bill more, and is expensed in full.
- Of a line's confirmations, the one with the latest date counts, and then the last one entered.
- An invoice's lines are all on one vendor's orders.
- Two invoices that an older build accepted both count, even if they now compare as the same. Blank
  text that it accepted stays, and an order with a blank vendor can still be billed.
- An invoice keeps the vendor's name that it was entered in. Its number is taken for that vendor, and
  for the present vendor of each order that it bills. A fix is accepted even if that leaves a vendor
  with two invoices of one number, and both still count. If the new vendor really has another invoice
  with a number that a fix took, that has to be entered under a different one.
- There are no prepayments. A bill that comes in advance is an expense in the month where it lands.
- A line is "fully invoiced" once its invoices cover all that was ordered, at whatever price, or an
  accountant says that no more will come.
- A credit note is refused if it would take a line's billed quantity or amount below zero in any
  month. It doesn't undo a line's final mark.
- A final mark counts from the first open month, or from the month of the line's latest invoice if
  that's later. Invoices are still accepted after it, and don't move it.
- From the month when it's due, a milestone is flagged while it's confirmed below 100%. If a final
  mark counts in that month, it's flagged while it's confirmed below the percent billed by then, taken
  as 100 at most. `unconfirmed` is the price of the difference.
- A line is finished, and left out of closings, while it's fully invoiced and not flagged, its accrual
  is gone, and the month's invoices and credit notes for it come to nothing. One that stops being so
  comes back in the first open month.
- An owner's month is too low if `billed_at_order_price` is more than 5% over `estimated`. A line counts
  in a month if some of a late bill's quantity is left uncancelled. `billed_at_order_price` prices the
  net quantity of all its bills for that month's deliveries, as far as it lies within the order after
  the bills for earlier deliveries. `estimated` prices as much of that as was confirmed beyond those
  earlier bills, or, if it's more, as was billed in time and not cancelled. Both are rounded for each
  line.
- For that report, an invoice's items are entered in the order that they're given. A credit note for
  more than its month's bills so far cancels no later bill, but still lowers the month's net quantity.
  If the bills for earlier deliveries come to less than nothing, they count as nothing.
- An owner is regularly low if at least three months are too low, and at least half of those that can
  be judged.
- The report on owners leaves out services, bills that cover no quantity, and lines that a month's
  closing didn't have. A credit note that only lowers the price counts in `invoiced` alone. The
  report holds a month against whoever owned the order at that closing. It goes by what was
  confirmed, even if a final mark or a bill that's since been credited kept that from being accrued.
- An accrual is stale after three more closings, unless the report is asked for another number.
- The stale report ages an accrual by the bills' `delivered_on`. A closing's shortfall is what it had
  received, less all that's been billed so far for its month or an earlier one, and is between zero
  and its `unbilled`. What has waited since a closing is the least shortfall from then on. So an
  age starts again if a closing had nothing unbilled, even if a bill that it counted is later
  credited. The report's `open_accrual` is the price of the last closing's shortfall.
- That report leaves out a line that's marked as final, that the last closing accrued nothing for, or
  that's fully invoiced. For that last test alone, open months' documents count too.
- A coding and the control accounts count from the first open month, and the last one before a closing
  counts, along with its `is_correction`. A line's coding can be replaced, but not removed. In a new
  order, a null `coding` is the same as none.
- A closing reverses the last accruals by the coding and the accrual account that the last closing
  used. A correction is made once, by the next closing, and moves nothing between control accounts.
- No code is reserved. A share may name `UNCODED` or a control account, whose own row has no cost
  centre and so stays apart.
- A filter on postings that isn't a valid code gets 400, and an empty one narrows nothing.
  `/books/ledger` gets 409 until the books are open.
- A journal's CSV is built within a request's 256 MiB of memory, which holds two million rows.
- A write whose reply is over 1 MiB, as a large coded order's may be, gets 409 if it's repeated with
  the same `Idempotency-Key`. It's still made only once.
- Writes wait while a month is closing, and get 503 after 30 seconds. There's no cap on how many, and
  if 14 are waiting on one copy of the server, most reads there wait too. A write that's waiting is
  still made if its token is replaced meanwhile.
