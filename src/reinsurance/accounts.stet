// Each reinsurer's totals, over all the layers that it's on.

import ./contracts { Outcome }
import ./money { Pesos }
import ./names { Name }
import ./payouts { Payment }

pub data Account { recovery: Pesos = 0, reinstatement_premium: Pesos = 0 }
pub type Accounts = Map<Name, Account>

// What one reinsurer's own lines pay, over every layer of every contract.
pub spec fn recovery_from(name: Name, outcomes: [Outcome]) -> Int {
  outcomes.sum(outcome => outcome.layers.sum(layer => recovery_in(layer.payments, name)))
}

// What they're owed for restoring cover.
pub spec fn premium_to(name: Name, outcomes: [Outcome]) -> Int {
  outcomes.sum(outcome => outcome.layers.sum(layer => premium_in(layer.payments, name)))
}

// How many lines it has.
pub spec fn lines_of(name: Name, outcomes: [Outcome]) -> Int {
  outcomes.sum(outcome => outcome.layers.sum(layer => lines_in(layer.payments, name)))
}

spec fn recovery_in(payments: [Payment], name: Name) -> Int {
  payments.sum(each => if each.reinsurer == name { each.recovery } else { 0 })
}

spec fn premium_in(payments: [Payment], name: Name) -> Int {
  payments.sum(each => if each.reinsurer == name { each.reinstatement_premium } else { 0 })
}

spec fn lines_in(payments: [Payment], name: Name) -> Int {
  payments.count(each => each.reinsurer == name)
}

internal fn payments_in(outcomes: [Outcome]) -> List<Payment> {
  claim result.sum(payment => payment.recovery)
    == outcomes.sum(outcome => outcome.layers.sum(layer => layer.recovery))
  claim result.sum(payment => payment.reinstatement_premium)
    == outcomes.sum(outcome => outcome.layers.sum(layer => layer.reinstatement_premium))
  claim every name: Name { recovery_in(result, name) == recovery_from(name, outcomes) }
  claim every name: Name { premium_in(result, name) == premium_to(name, outcomes) }
  claim every name: Name { lines_in(result, name) == lines_of(name, outcomes) }

  var payments = List<Payment>()
  for at, outcome in outcomes {
    invariant every name: Name {
      recovery_in(payments, name) == recovery_from(name, outcomes[..at])
    }

    invariant every name: Name {
      premium_in(payments, name) == premium_to(name, outcomes[..at])
    }

    invariant every name: Name { lines_in(payments, name) == lines_of(name, outcomes[..at]) }

    spec earlier = payments
    for k, layer in outcome.layers {
      invariant every name: Name {
        recovery_in(payments, name)
          == recovery_in(earlier, name)
            + outcome.layers[..k].sum(done => recovery_in(done.payments, name))
      }

      invariant every name: Name {
        premium_in(payments, name)
          == premium_in(earlier, name)
            + outcome.layers[..k].sum(done => premium_in(done.payments, name))
      }

      invariant every name: Name {
        lines_in(payments, name)
          == lines_in(earlier, name)
            + outcome.layers[..k].sum(done => lines_in(done.payments, name))
      }

      payments.extend(layer.payments)
    }
  }

  payments
}

// The reinsurers are in the order that they first appear.
internal fn by_reinsurer(payments: [Payment]) -> Accounts {
  proved require payments.sum(each => each.recovery) <= Int.max_value()
  proved require payments.sum(each => each.reinstatement_premium) <= Int.max_value()
  claim never panics
  claim result.values().sum(account => account.recovery) == payments.sum(each => each.recovery)
  claim result.values().sum(account => account.reinstatement_premium)
    == payments.sum(each => each.reinstatement_premium)

  // Nobody's account has another's payment in it.
  claim every name: Name {
    (result.get(name)?.recovery else 0) == recovery_in(payments, name)
  }

  claim every name: Name {
    (result.get(name)?.reinstatement_premium else 0) == premium_in(payments, name)
  }

  claim every name: Name { result.has(name) == (lines_in(payments, name) > 0) }

  var accounts = Accounts()
  for at, payment in payments {
    invariant every name: Name {
      (accounts.get(name)?.recovery else 0) == recovery_in(payments[..at], name)
    }

    invariant every name: Name {
      (accounts.get(name)?.reinstatement_premium else 0) == premium_in(payments[..at], name)
    }

    invariant every name: Name { accounts.has(name) == (lines_in(payments[..at], name) > 0) }

    edit account = accounts.get_or_insert(payment.reinsurer, Account {})
    account.recovery += payment.recovery
    account.reinstatement_premium += payment.reinstatement_premium
  }

  accounts
}
