# Month-end purchase accruals

An HTTP service on Postgres that estimates the cost of things received but not yet billed, and clears each estimate as the invoices arrive.
