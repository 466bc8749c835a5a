// What a month's closing posts to the ledger for one line. Nothing here reads the database.
import ./accrual { Money }
import ./figures { Figure }
import ./shares { Coding, Entry }

pub data Placement {
  earlier: Coding,  // The coding that the last closing used.
  present: Coding,

  // For a correction, this is all that the earlier closings have left on each pair.
  to_take_back: List<Entry>? = none,
}

// Returns the line's net amount for each pair, in order, without those that come to nothing.
pub fn post(figure: Figure, placement: Placement) -> List<Entry> {
  var net = List<Entry>()
  add_all(edit net, shares.split(figure.closing.accrual, placement.present))
  match placement.to_take_back {
    // What stands in the ledger is the opening accrual and the earlier invoices.
    some(standing) => {
      add_all(edit net, reversal(standing))
      add_all(edit net, shares.split(figure.closing.invoiced_to_date, placement.present))
    }
    none => {
      add_all(edit net, reversal(shares.split(figure.opening_accrual, placement.earlier)))
      add_all(edit net, shares.split(figure.invoiced, placement.present))
    }
  }

  net.retain(entry => entry.amount != 0)
  net.sort_with((a, b) => a.pair < b.pair)
  net
}

fn reversal(entries: [Entry]) -> List<Entry> {
  entries.map(entry => Entry { pair: entry.pair, amount: -entry.amount })
}

fn add_all(edit net: List<Entry>, entries: [Entry]) {
  for entry in entries {
    match net.find_where(each => each.pair == entry.pair) {
      some(at) => net[at].amount += entry.amount
      none => net.push(entry)
    }
  }
}
