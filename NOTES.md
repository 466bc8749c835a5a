# Notes

## Open questions about the spec
- **Should a bill that comes in advance be spread over later months?** The spec speaks only of bills
  that come late, and says that a fully invoiced line's expense equals its invoices. So an invoice is
  an expense in the month where it lands, and there are no prepayments.
- **When is a line "fully invoiced"?** Here, once its invoices cover all that was ordered, at
  whatever price, or an accountant says that no more will come.
- **What are "stale" and "regularly too low"?** The spec gives no numbers. Here an accrual is stale
  after three more closings, and an owner is regularly low if invoices beat their estimates by over
  5% in at least three months, and in at least half of those that can be judged.
- **Must an owner confirm a fixed-term service?** Here it accrues by the calendar alone.

## Rules that must always hold
1. A closed month's figures never change.
2. A late document lands in the first open month, and is never lost.
3. Once a line is fully invoiced, its expense across all months equals its invoices exactly.
4. Milestone work that its owner hasn't confirmed is flagged, and never accrued.
5. We accrue what was received and not yet billed: never less than nothing, never more than the
   order is worth, and never something that an invoice already covers.
6. No invoice is counted twice.
7. Only an order's owner confirms its progress, only accountants keep the books, and an owner sees
   nobody else's orders.
