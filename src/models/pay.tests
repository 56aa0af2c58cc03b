// Drawn deals and lines, and a model of what the sample plan pays for them.
import ../money { Amount, Money }
import ../samples { paid, sold }
import ../sheets { Deal, Line }

// There are few choices, so that rows often pair and tie. The amounts are whole dollars under every
// reading, so that the model needn't round.
pub type Choice = Int where 0 <= it < 5
pub data Drawn { day: Choice, customer: Choice, amount: Choice, extra: Choice }

const days = [-1, 0, 1, 2, 50]
const customers = ["Acme", "Acme Europe", "Globex", "Globex#1", "Hooli#1"]
const amounts: List<Amount> = [-30_000, 0, 30_000, 60_000, 120_000]
const commissions: List<Amount> = [0, 1_500, 3_000, 4_500, -1_500]

pub fn Drawn.deal(self) -> Deal {
  months = if @extra >= 3 { 36 } else { 12 }
  share: money.Percent = if @extra is 2 | 3 { 50 } else { 100 }
  sold(days[@day], customers[@customer], amounts[@amount], months, share)
}

pub fn Drawn.line(self) -> Line {
  paid(days[@day], customers[@customer], amounts[@amount], commissions[@extra])
}

// What the sample plan pays on a deal list, worked out from its total alone.
pub fn model_commission(deals: [Deal]) -> Money {
  var dollars = 0
  for deal in deals {
    var credit = deal.amount.units / 100
    if deal.months == 36 { credit = credit / 3 + credit * 2 / 3 / 4 }
    dollars += if deal.share == 50 { credit / 2 } else { credit }
  }

  model_pay(Money(dollars))
}

pub fn model_pay(sales: Money) -> Money {
  dollars = sales.units / 100
  Money.units(5 * dollars + 3 * max(dollars - 100_000, 0) + 4 * max(dollars - 150_000, 0))
}
