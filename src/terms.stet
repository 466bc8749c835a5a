// What a line of an order is for, as an accountant enters it and as it's stored.
import error
import json { Json }
import sql { Row }
import time { Date }
import ./accrual { Amount, Line, Money, OrderedCount, Quantity }
import ./calendar { Day }
import ./shares { Coding }
import ./spelling { Description }

pub type Price = Decimal(4)
pub type UnitPrice = Price where 0 <= it <= 100_000_000_000

data Goods {
  description: Description,
  quantity: OrderedCount,
  unit_price: UnitPrice,
  coding: Coding? = none,
}

data Service {
  description: Description,
  amount: Amount,
  starts_on: Day,
  ends_on: Day,
  coding: Coding? = none,
}

data Milestone { description: Description, amount: Amount, due_on: Day, coding: Coding? = none }

pub type NewLine = goods(Goods) | service(Service) | milestone(Milestone)
pub NewLine is Json { tag = :member("method") }

pub fn NewLine.coding(self) -> Coding? {
  match self {
    :goods(goods) => goods.coding
    :service(service) => service.coding
    :milestone(milestone) => milestone.coding
  }
}

pub type MethodName = goods | service | milestone
pub MethodName is Json
pub MethodName is Row

// A check on the table ensures that a line has the optional columns of its method, and no others.
pub data Terms is Json, Row {
  description: Text,
  method: MethodName,
  ordered: OrderedCount,
  amount: Amount,
  unit_price: UnitPrice? = none,
  starts_on: Date? = none,
  ends_on: Date? = none,
  due_on: Date? = none,
}

pub fn NewLine.terms(self) -> Terms {
  // Goods cost their quantity times their unit price, to the nearest cent.
  claim if self is :goods(goods) {
    exact = goods.quantity.units * goods.unit_price.units  // In hundred-thousandths of a cent.
    cents = (exact + 50_000) / 100_000
    if cents > 100_000_000_000 * 100 {
      fails
    } else {
      succeeds
        and result.line().method == :goods
        and result.line().ordered == goods.quantity
        and result.line().amount.units == cents
    }
  }

  // A service is ordered for each day of its term, and a milestone for 100 percent.
  claim if self is :service(service) {
    if service.ends_on.day_number() < service.starts_on.day_number() {
      fails
    } else {
      succeeds
        and result.starts_on == service.starts_on
        and result.ends_on == service.ends_on
        and result.line().method == :service(service.starts_on)
        and result.line().ordered.units
          == (service.ends_on.day_number() - service.starts_on.day_number() + 1) * 1_000
        and result.line().amount == service.amount
    }
  }

  claim if self is :milestone(milestone) {
    succeeds
      and result.due_on == milestone.due_on
      and result.line()
        == Line { method: :milestone(milestone.due_on), ordered: 100, amount: milestone.amount }
  }

  match self {
    :goods(goods) => Terms {
      description: goods.description,
      method: :goods,
      ordered: goods.quantity,
      amount: goods.amount() else fail error.bad_request("A line's amount is too large."),
      unit_price: goods.unit_price,
    }
    :service(service) => Terms {
      description: service.description,
      method: :service,
      ordered: service.days() else fail error.bad_request("A service can't end before it starts."),
      amount: service.amount,
      starts_on: service.starts_on,
      ends_on: service.ends_on,
    }
    :milestone(milestone) => Terms {
      description: milestone.description,
      method: :milestone,
      ordered: 100,
      amount: milestone.amount,
      due_on: milestone.due_on,
    }
  }
}

fn Goods.amount(self) -> Amount? {
  rounded = try @unit_price.mul_to_places(@quantity, Money.places, :half_up)
  Amount.of(try Money.from_decimal(rounded, :half_up))
}

// A term includes its first day and its last.
fn Service.days(self) -> OrderedCount? {
  OrderedCount.of(Quantity(time.days_between(@starts_on, @ends_on) + 1))
}

pub fn Terms.line(self) -> Line {
  Line {
    method: match @method {
      :goods => :goods
      :service => :service(@starts_on else panic("a service has a term"))
      :milestone => :milestone(@due_on else panic("a milestone has a due date"))
    },
    ordered: @ordered,
    amount: @amount,
  }
}

// How much of a line a document is about. Each method has its own word, so that a milestone's
// `"quantity": 1` is refused, and isn't taken for 1%.
pub data Measures { quantity: Quantity? = none, days: Quantity? = none, percent: Quantity? = none }

pub fn MethodName.measure(self, given: Measures) -> Quantity {
  match (self, given.quantity, given.days, given.percent) {
    (:goods, some(quantity), none, none) => quantity
    (:service, none, some(days), none) => days
    (:milestone, none, none, some(percent)) => percent
    else => fail error.bad_request(
      "Give a quantity for goods, days for a service, or a percent for a milestone."
    )
  }
}
