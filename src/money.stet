// What a run earned and cost. A report has no money in it, so any run can be priced again.
import ./posts { crew_size }
import ./report { Report }

pub type Money = Decimal(2)

pub const max_wage: Money = 99.99
pub const max_margin: Money = 9.99

pub type Wage = Money where 0 <= it <= max_wage
pub type Margin = Money where 0 <= it <= max_margin

// The wage is for an hour, and the margin for an item.
pub data Prices { wage: Wage = 18.00, margin: Margin = 1.00 }

pub table Price | highest: Money | title: Str {
  wage          | max_wage       | "Hourly wage"
  margin        | max_margin     | "Margin on an item"
}

pub fn Prices.get(self, price: Price) -> Money {
  match price {
    :wage => @wage
    :margin => @margin
  }
}

// Returns false if the amount is out of range.
pub fn Prices.set(edit self, price: Price, amount: Money) -> Bool {
  claim result == (0 <= amount <= price.highest)
  claim if result { @get(price) == amount } else { self == old self }
  claim every other: Price { other == price or @get(other) == (old self).get(other) }

  match price {
    :wage => @wage = Wage.of(amount) else return false
    :margin => @margin = Margin.of(amount) else return false
  }

  true
}

const refill_minutes_per_case = 2

pub fn text(amount: Money) -> Text { amount.text().with_commas() }

// `cents` is the nearest to this many minutes' wage, and the higher of the two if it's halfway.
spec fn is_wage_for(cents: Int, minutes: Int, wage: Wage) -> Bool {
  60 * cents - 30 <= wage.units * minutes < 60 * cents + 30
}

fn Prices.wage_for(self, minutes: Size) -> Money {
  claim is_wage_for(result.units, minutes, @wage)

  (@wage * minutes).div(60, :half_up)
}

pub fn Prices.margin_on(self, items: Int) -> Money { @margin * items }

pub data Accounts {
  pay: [Money; crew_size],
  wages: Money,
  refill: Money,
  margin_made: Money,
  // On what was left in carts, and what was missed on the shelves.
  margin_lost: Money,
  result: Money,
}

pub fn Accounts.of(run: Report, prices: Prices) -> Accounts {
  // Each worker's pay is rounded by itself, and the refill as a whole.
  claim every id in 0..crew_size {
    is_wage_for(result.pay[id].units, run.paid_minutes[id], prices.wage)
  }

  claim is_wage_for(result.refill.units, 2 * run.cases_to_refill(), prices.wage)
  claim result.wages == result.pay.sum()
  claim result.result.units
    == prices.margin.units * run.items_sold - result.wages.units - result.refill.units

  // The margin on all that shoppers came for is either made or lost.
  claim result.margin_made.units == prices.margin.units * run.items_sold
  claim result.margin_made.units + result.margin_lost.units
    == prices.margin.units * run.items_wanted()

  var pay: [Money; crew_size] = [0; crew_size]
  for id, minutes in run.paid_minutes { pay[id] = prices.wage_for(minutes) }
  wages = pay.sum()
  refill = prices.wage_for(refill_minutes_per_case * run.cases_to_refill())
  margin_made = prices.margin_on(run.items_sold)
  Accounts {
    pay,
    wages,
    refill,
    margin_made,
    margin_lost: prices.margin_on(run.items_left_in_carts + run.items_missed()),
    result: margin_made - wages - refill,
  }
}

// The position of the highest result, and the earliest in a tie.
pub fn best_of(runs: [Accounts]) -> Size {
  proved require not runs.is_empty()

  claim result < runs.size
  claim every position, run in runs {
    run.result < runs[result].result or (run.result == runs[result].result and position >= result)
  }

  runs.find_max_by(run => run.result) else panic("there's a run")
}
