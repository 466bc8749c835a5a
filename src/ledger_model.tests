// A plain model of the general ledger, which calls none of the server's code. Unlike the server, it
// remembers where each accrual and each invoice was posted, and takes back those very cents.
import json { Json }
import ./model { Figure, Money, Quantity }

pub data Share is Json { ledger_account: Text, cost_centre: Text, percent: Quantity }

// A control account's has no line and no cost centre.
pub data Debit { line_id: Int = 0, account: Text, centre: Text = "", cents: Int }

pub data Ledger {
  accrual_account: Text = "ACCRUALS",
  invoice_account: Text = "INVOICES",
  codings: Map<Int, List<Share>> = Map(),
  is_corrected: Map<Int, Bool> = Map(),
  accruals: List<Debit> = [],  // The last closing's, on both sides.
  invoices: List<Debit> = [],  // Where the lines' invoices stand.
}

// Hands out the leftover cents one at a time, each to the first share that's furthest short.
fn Ledger.split(self, line_id: Int, cents: Int) -> List<Debit> {
  shares = @codings.get(line_id)
    else return [Debit { line_id, account: "UNCODED", centre: "UNCODED", cents }]
  exact = shares.map(share => cents.abs() * share.percent.units)
  var parts = exact.map(part => part / 100_000)
  while parts.sum() < cents.abs() {
    var best = 0
    for i in 0..parts.size {
      if exact[i] - 100_000 * parts[i] > exact[best] - 100_000 * parts[best] { best = i }
    }

    parts[best] += 1
  }

  List.filled_by(shares.size, i => Debit {
    line_id,
    account: shares[i].ledger_account,
    centre: shares[i].cost_centre,
    cents: cents.sign() * parts[i],
  })
}

fn reversed(debits: [Debit]) -> List<Debit> {
  debits.map(debit => Debit { ..debit, cents: -debit.cents })
}

pub data Row is Json { ledger_account: Text, cost_centre: Text, debit: Money, credit: Money }
pub data Posting is Json { line_id: Int, ledger_account: Text, cost_centre: Text, amount: Money }
pub data Journal { rows: List<Row>, postings: List<Posting> }

pub fn Ledger.close(edit self, figures: [Figure]) -> Journal {
  var posted = reversed(@accruals)
  @accruals = []
  for figure in figures {
    (accrual, invoiced) = (figure.closing.accrual.units, figure.invoiced.units)
    @accruals += @split(figure.line_id, accrual)
    @accruals.push(Debit { account: @accrual_account, cents: -accrual })
    @invoices += @split(figure.line_id, invoiced)
    posted += @split(figure.line_id, invoiced)
    posted.push(Debit { account: @invoice_account, cents: -invoiced })
  }

  for line_id, is_corrected in replace(edit @is_corrected, Map()) {
    if not is_corrected { continue }
    standing = @invoices.filter(debit => debit.line_id == line_id)
    as_one = @split(line_id, standing.sum(debit => debit.cents))
    posted += reversed(standing) + as_one
    @invoices = @invoices.filter(debit => debit.line_id != line_id) + as_one
  }

  posted += @accruals
  Journal { rows: rows_of(posted), postings: postings_of(posted) }
}

fn netted(debits: [Debit]) -> List<Debit> {
  debits
    .group_by(debit => (debit.line_id, copy debit.account, copy debit.centre))
    .map((_, group) => Debit { ..group[0], cents: group.sum(debit => debit.cents) })
    .filter(debit => debit.cents != 0)
    .sorted_by(debit => (debit.line_id, debit.account[..], debit.centre[..]))
}

fn rows_of(debits: [Debit]) -> List<Row> {
  netted(debits.map(debit => Debit { ..debit, line_id: 0 })).map(net => Row {
    ledger_account: net.account,
    cost_centre: net.centre,
    debit: Money.units(max(net.cents, 0)),
    credit: Money.units(max(-net.cents, 0)),
  })
}

fn postings_of(debits: [Debit]) -> List<Posting> {
  netted(debits.filter(debit => debit.centre != "")).map(net => Posting {
    line_id: net.line_id,
    ledger_account: net.account,
    cost_centre: net.centre,
    amount: Money.units(net.cents),
  })
}
