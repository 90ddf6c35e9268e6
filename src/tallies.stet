// Adds up an order's credits by whose line they go on.
import ./earners { Earner }
import ./money { Money }
import ./shares { Credit }

pub type Tally = Map<Earner, Money>

pub fn of(credits: [Credit]) -> Tally {
  claim result.values().sum(amount => amount.units) == credits.sum(credit => credit.amount.units)
  claim every earner: Earner {
    (result.get(earner) else 0).units
      == credits.sum(credit => if Earner.of_credit(credit) == earner {
        credit.amount.units
      } else {
        0
      })
  }

  var totals = Tally()
  for credit in credits {
    totals.get_or_insert(Earner.of_credit(credit), 0) += credit.amount
  }

  totals
}
