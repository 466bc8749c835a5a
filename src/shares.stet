// A line's coding: the shares in which its cost goes to the ledger's accounts and cost centres.
must only panic explicitly

import json { Json }
import sql { Row }
import ./accrual { Money }

pub type Code = Text where is_code(it), "must be 1 to 20 of A-Z, 0-9 and -"

fn is_code(text: Str) -> Bool {
  1 <= text.size <= 20 and text.bytes.all(byte => byte is 'A'..='Z' | '0'..='9' | '-')
}

pub type Percentage = Decimal(3)
pub type Percent = Percentage where 0 < it <= 100

pub data Share is Json { ledger_account: Code, cost_centre: Code, percent: Percent }

pub type Coding = List<Share>
  where is_coding(it),
    "must be 1 to 20 shares that sum to 100, with no pair of account and cost centre twice"

fn is_coding(shares: [Share]) -> Bool {
  1 <= shares.size <= 20
    and shares.sum(share => share.percent.units) == 100_000
    and shares.all(share => shares.count(other => other.has_pair_of(share)) == 1)
}

fn Share.has_pair_of(self, other: Share) -> Bool {
  @ledger_account == other.ledger_account and @cost_centre == other.cost_centre
}

// This stands in for the coding of a line that has none.
pub fn uncoded() -> Coding {
  [Share { ledger_account: "UNCODED", cost_centre: "UNCODED", percent: 100 }]
}

// A place in the ledger. A control account's has an empty cost centre.
pub data Pair is Json, Row { ledger_account: Text, cost_centre: Text }
pub Pair is Ordered

// A debit, or if it's negative a credit.
pub data Entry is Row { pair: Pair, amount: Money }

pub spec fn cents_in(entries: [Entry]) -> Int { entries.sum(entry => entry.amount.units) }

pub spec fn cents_on(pair: Pair, entries: [Entry]) -> Int {
  entries.sum(entry => if entry.pair == pair { entry.amount.units } else { 0 })
}

// Each share gets its exact part, rounded toward zero. The leftover cents go to the largest
// remainders, and on a tie to the share that's listed first.
pub fn split(amount: Money, coding: Coding) -> List<Entry> {
  claim cents_in(result) == amount.units
  claim if amount == 0 {
    every pair: Pair { cents_on(pair, result) == 0 }
  }

  claim result.size == coding.size

  // Each share's pair gets its exact part, to less than a cent.
  claim every i in 0..coding.size {
    result[i].pair.ledger_account == coding[i].ledger_account
      and result[i].pair.cost_centre == coding[i].cost_centre
      and -100_000
        < result[i].amount.units * 100_000 - amount.units * coding[i].percent.units
        < 100_000
  }

  parts = amount.split_by_weights(coding.map(share => share.percent.units))
    else panic("a coding's percents are above zero")
  List.filled_by(coding.size, i => Entry {
    pair: Pair { ledger_account: coding[i].ledger_account, cost_centre: coding[i].cost_centre },
    amount: parts[i],
  })
}
