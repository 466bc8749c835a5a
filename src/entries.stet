// What a month's closing posts to the ledger for one line. Nothing here reads the database.
import ./accrual { Line }
import ./figures { Facts, Figure, Standing }
import ./shares { Coding, Entry, Pair, cents_in, cents_on }

pub data Placement {
  earlier: Coding,  // The coding that the last closing used.
  present: Coding,

  // For a correction, this is all that the earlier closings have left on each pair.
  to_take_back: List<Entry>? = none,
}

// Returns the line's net amount for each pair, in order, without those that come to nothing.
pub fn post(figure: Figure, placement: Placement) -> List<Entry> {
  claim every entry in result { entry.amount != 0 }
  claim cents_in(result)
    == figure.closing.accrual.units + match placement.to_take_back {
      some(standing) => figure.closing.invoiced_to_date.units - cents_in(standing)
      none => figure.invoiced.units - figure.opening_accrual.units
    }

  claim every pair: Pair {
    cents_on(pair, result)
      == cents_on(pair, shares.split(figure.closing.accrual, placement.present))
        + match placement.to_take_back {
          some(standing) => cents_on(
            pair,
            shares.split(figure.closing.invoiced_to_date, placement.present),
          ) - cents_on(pair, standing)
          none => cents_on(pair, shares.split(figure.invoiced, placement.present))
            - cents_on(pair, shares.split(figure.opening_accrual, placement.earlier))
        }
  }

  var net = List<Entry>()
  add_all(edit net, shares.split(figure.closing.accrual, placement.present))
  match placement.to_take_back {
    // What stands in the ledger is the opening accrual and the earlier invoices.
    some(standing) => {
      add_all(edit net, reversal(standing))
      add_all(edit net, shares.split(figure.closing.invoiced_to_date, placement.present))
    }
    none => {
      add_all(edit net, reversal(shares.split(figure.opening_accrual, placement.earlier)))
      add_all(edit net, shares.split(figure.invoiced, placement.present))
    }
  }

  tidy(edit net)
  net
}

fn tidy(edit net: List<Entry>) {
  claim every entry in net { entry.amount != 0 }
  claim cents_in(net) == cents_in(old net)
  claim every pair: Pair { cents_on(pair, net) == cents_on(pair, old net) }

  net.retain(entry => entry.amount != 0)
  net.sort_with((a, b) => a.pair < b.pair)
}

fn reversal(entries: [Entry]) -> List<Entry> {
  claim cents_in(result) == -cents_in(entries)
  claim every pair: Pair { cents_on(pair, result) == -cents_on(pair, entries) }

  entries.map(entry => Entry { pair: entry.pair, amount: -entry.amount })
}

fn add_all(edit net: List<Entry>, entries: [Entry]) {
  claim cents_in(net) == cents_in(old net) + cents_in(entries)
  claim every pair: Pair {
    cents_on(pair, net) == cents_on(pair, old net) + cents_on(pair, entries)
  }

  for i, entry in entries {
    invariant cents_in(net) == cents_in(old net) + cents_in(entries[..i])

    match net.find_where(each => each.pair == entry.pair) {
      some(at) => net[at].amount += entry.amount
      none => net.push(entry)
    }
  }
}

// No coding or correction makes or loses a cent: a line's postings add up to its expense.
pub proof fn postings_are_the_expense(
  line: Line,
  opening: Standing,
  facts: Facts,
  placement: Placement,
) {
  spec figure = figures.close(line, opening, facts)

  require if placement.to_take_back is some(standing) {
    cents_in(standing) == opening.accrual.units + opening.invoiced_to_date.units
  }

  claim cents_in(post(figure, placement)) == figure.expense.units
}

// Before a closing, a pair holds some `invoices` of the line and its part of the opening accrual.
// Afterward it holds just invoices and its part of the new accrual, whatever the codings are. So
// the same goes for the next closing, and once the accrual is gone, the pair has only invoices.
pub proof fn accrual_leaves_no_cent(
  figure: Figure,
  placement: Placement,
  pair: Pair,
  invoices: Int,
) {
  spec held = invoices + cents_on(pair, shares.split(figure.opening_accrual, placement.earlier))
  spec invoices_now = if placement.to_take_back is none {
    invoices + cents_on(pair, shares.split(figure.invoiced, placement.present))
  } else {
    cents_on(pair, shares.split(figure.closing.invoiced_to_date, placement.present))
  }

  spec rest = held + cents_on(pair, post(figure, placement)) - invoices_now

  require if placement.to_take_back is some(standing) { cents_on(pair, standing) == held }

  claim rest == cents_on(pair, shares.split(figure.closing.accrual, placement.present))
  claim if figure.closing.accrual == 0 { rest == 0 }
}
