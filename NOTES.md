# Notes

## Open questions about the spec
None.

## Rules that must always hold
1. A closed month never changes: not its figures, its flags, its journal or its postings, including a
   posting's vendor and description.
2. A late document lands in the first open month, and is never lost.
3. Once a line is fully invoiced, its expense across all months equals its invoices exactly.
4. Milestone work that its owner hasn't confirmed is never accrued. A milestone that's due is flagged
   until its owner confirms it, however much is billed. A final mark excuses only work that was never
   billed.
5. We accrue what was received and not yet billed: never less than nothing, never more than the
   order is worth, and never something that an invoice already covers.
6. No invoice is counted twice, though its vendor or number is spaced or capitalised differently, or
   its order's vendor has been fixed since.
7. Only an order's owner confirms its progress, only accountants keep the books, and an owner sees
   nobody else's orders.
8. Months close one at a time, and none is skipped. A closing has every line that isn't finished,
   and its totals are the sums of its figures.
9. The verdict on an owner isn't changed by a vendor's price, or by a bill that's credited in full
   before another is entered. The one exception is that either can change which lines a closing had,
   and the owner estimates report skips a line that was left out. Once a line is fully invoiced, that
   can turn on amounts alone, as when a rebate lands in that month or its bills were free.
10. Every journal balances to the cent, and its rows with a cost centre net to the month's `expense`.
    Once a line's accrual is gone, no cent of it is left on any account or cost centre, however it was
    split or recoded.

## Other rules
These are the ones that neither SPEC.md nor README.md gives.

### Amounts, dates and limits
- There's one company and one currency. Amounts have two decimal places, unit prices four, and
  quantities three. Halves of a cent are rounded up.
- A line or an invoice's item is for at most 100,000,000,000 and a quantity of 1,000,000,000. An
  order or an invoice has at most 1,000 lines, and a request at most 1 MiB. An invoice is refused if
  it would take a line's total, in any month, past 10^16 or a quantity of 10^14.
- A month can't be closed while one of its totals, postings or journal rows is past about 9 * 10^16,
  and the owner estimates report fails if the invoices that it counts for one owner's month are.
  Nothing limits how many documents there are.
- A journal's CSV is built within a request's 256 MiB of memory, which holds two million rows.
- "Today" is the date at UTC+14, so that nobody's own date is in the future. A document can't be
  dated after it, and a month has ended once it's past.
- A write whose reply is over 1 MiB, as a large coded order's may be, gets 409 if it's repeated with
  the same `Idempotency-Key`. It's still made only once.
- There's no cap on how many writes wait for a closing, and if 14 are waiting on one copy of the
  server, most reads there wait too. A write that's waiting is still made if its token is replaced
  meanwhile.

### Orders and confirmations
- An order's reference is unique, just as it's spelled. It can't be edited, and nor can a line's
  quantities, prices or dates: mark a wrong line as final, and enter another order. An order that's
  entered late catches up in the first open month.
- A fixed vendor or description has the limits of a new order's, and is kept just as it's given.
- Any account can own an order. Standing in for an owner needs no second person's approval: an
  accountant can hand an order to themselves, and an admin can take a new token for its owner.
- An owner can't confirm more than was ordered.
- Of a line's confirmations, the one with the latest date counts, and then the last one entered.

### Invoices and final marks
- An invoice's lines are all on one vendor's orders.
- An invoice may bill more than was ordered, and is expensed in full. There are no prepayments, so a
  bill that comes in advance is an expense in the month where it lands.
- An invoice's number is taken for the vendor that it was entered for, and for the present vendor of
  each order that it bills. A fix is accepted even if that leaves a vendor with two invoices of one
  number, and both still count. If the new vendor really has another invoice with a number that a fix
  took, that has to be entered under a different one.
- A credit note is refused if it would take a line's billed quantity or amount below zero in any
  month. It doesn't undo a line's final mark.
- A final mark counts from the first open month, or from the month of the line's latest invoice if
  that's later. Invoices are still accepted after it, and don't move it.
- If a final mark counts in a month, a due milestone is flagged while it's confirmed below the percent
  billed by then, taken as 100 at most. `unconfirmed` is the price of the difference.
- A line is "finished" while closings leave it out, on the terms that README.md gives. One that stops
  being so comes back in the first open month.

### The journal
- A coding and the control accounts count from the first open month, and the last one before a closing
  counts, along with its `is_correction`. A line's coding can be replaced, but not removed. In a new
  order, a null `coding` is the same as none.
- A correction is made once, and moves nothing between control accounts.
- No code is reserved. A share may name `UNCODED` or a control account, whose own row has no cost
  centre and so stays apart.
- A filter on postings that isn't a valid code gets 400, and an empty one narrows nothing.
  `/books/ledger` gets 409 until the books are open.

### The stale accruals report
- A closing's shortfall is what it had received, less all that's been billed so far for its month or an
  earlier one, and is between zero and its `unbilled`. What has waited since a closing is the least
  shortfall from then on. So an age starts again if a closing had nothing unbilled, even if a bill that
  it counted is later credited. The report's `open_accrual` is the price of the last closing's shortfall.
- It leaves out a line that's marked as final, that the last closing accrued nothing for, or that's
  fully invoiced. For that last test alone, open months' documents count too.

### The owner estimates report
- A line counts in a month if some of a late bill's quantity is left uncancelled.
  `billed_at_order_price` prices the net quantity of all its bills for that month's deliveries, as far
  as it lies within the order after the bills for earlier deliveries. `estimated` prices as much of
  that as was confirmed beyond those earlier bills, or, if it's more, as was billed in time and not
  cancelled. Both are rounded for each line.
- An invoice's items are entered in the order that they're given. A credit note for more than its
  month's bills so far cancels no later bill, but still lowers the month's net quantity. If the bills
  for earlier deliveries come to less than nothing, they count as nothing.
- It leaves out services, and bills that cover no quantity. A credit note that only lowers the price
  counts in `invoiced` alone.
- It holds a month against whoever owned the order at that closing. It goes by what was confirmed,
  even if a final mark or a bill that's since been credited kept that from being accrued.
