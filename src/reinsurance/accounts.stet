// Each reinsurer's totals, over all the layers that it's on.

import ./contracts { Outcome }
import ./money { Pesos }
import ./names { Name }
import ./payouts { Payment }

pub data Account { recovery: Pesos = 0, reinstatement_premium: Pesos = 0 }
pub type Accounts = Map<Name, Account>

internal fn payments_in(outcomes: [Outcome]) -> List<Payment> {
  claim result.sum(payment => payment.recovery)
    == outcomes.sum(outcome => outcome.layers.sum(layer => layer.recovery))
  claim result.sum(payment => payment.reinstatement_premium)
    == outcomes.sum(outcome => outcome.layers.sum(layer => layer.reinstatement_premium))

  var payments = List<Payment>()
  for outcome in outcomes {
    for layer in outcome.layers { payments.extend(layer.payments) }
  }

  payments
}

// The reinsurers are in the order that they first appear.
internal fn by_reinsurer(payments: [Payment]) -> Accounts {
  claim result.values().sum(account => account.recovery) == payments.sum(each => each.recovery)
  claim result.values().sum(account => account.reinstatement_premium)
    == payments.sum(each => each.reinstatement_premium)

  // Nobody's account has another's payment in it.
  claim every name: Name {
    (result.get(name)?.recovery else 0)
      == payments.sum(each => if each.reinsurer == name { each.recovery } else { 0 })
  }

  var accounts = Accounts()
  for payment in payments {
    edit account = accounts.get_or_insert(payment.reinsurer, Account {})
    account.recovery += payment.recovery
    account.reinstatement_premium += payment.reinstatement_premium
  }

  accounts
}
