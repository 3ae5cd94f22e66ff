// The four kinds of cover. Each function here hands its job to the module for that kind.

import ./excess
import ./exposure { Exposure }
import ./layers { Tower }
import ./losses { Building }
import ./money { Pesos }
import ./payouts { Payout }
import ./quota_share { QuotaShare }
import ./responses { Response, is_spread_by_layer, is_spread_in_proportion }
import ./surplus { Surplus }

pub type Cover =
  | quota_share(QuotaShare)  // A percentage of the loss.
  | surplus(Surplus)         // A percentage for each building, set by its sum insured.
  | per_risk(Tower)          // Each building's loss above a threshold.
  | catastrophe(Tower)       // A slice of the earthquake's total.

// What each layer pays on what its contract sees, and for which buildings.
internal fn Cover.respond(self, exposure: Exposure) -> Response {
  proved require @full_price() <= Int.max_value()
  claim never panics
  claim result.layers.sum(payout => payout.reinstatement_premium) <= @full_price()
  claim result.fits(exposure.subject_losses)
    and @owes(exposure, result.layers)
    and @allows(result.layers)
  claim @spreads(result.by_building, exposure, result.layers)
  claim @keeps_to_cession(result.by_building, exposure.buildings)
  claim every payout in result.layers { payout.charges_only_for_use() }

  match self {
    :quota_share(terms) => terms.respond(exposure)
    :surplus(terms) => terms.respond(exposure)
    :per_risk(tower) => excess.per_risk(tower, exposure.subject_losses)
    :catastrophe(tower) => excess.catastrophe(tower, exposure.subject_losses)
  }
}

// What it leaves of a building's sum insured, for a later surplus.
internal fn Cover.sum_left(self, building: Building, sum_insured: Pesos) -> Pesos {
  claim never panics
  claim result == sum_insured - @placed_sum(building, sum_insured)

  match self {
    :quota_share(terms) => terms.sum_left(building, sum_insured)
    :surplus(terms) => terms.sum_left(building.occupancy, sum_insured)
    :per_risk(_) | :catastrophe(_) => sum_insured
  }
}

// The most that it could charge to restore cover.
pub spec fn Cover.full_price(self) -> Int {
  claim result >= 0

  match self {
    :quota_share(_) | :surplus(_) => 0
    :per_risk(tower) | :catastrophe(tower) => tower.sum(layer => layer.full_price())
  }
}

// The payouts are what the cover's terms call for.
pub spec fn Cover.owes(self, exposure: Exposure, payouts: [Payout]) -> Bool {
  match self {
    :quota_share(terms) => payouts.size == 1 and terms.owes(exposure, payouts[0])
    :surplus(terms) => payouts.size == terms.layers.size
      and every k, payout in payouts { terms.owes(k, exposure, payout) }
    :per_risk(tower) => payouts.size == tower.size and every k, layer in tower {
      layer.owes(excess.per_risk_demand(layer, exposure.subject_losses), payouts[k])
    }
    :catastrophe(tower) => payouts.size == tower.size and every k, layer in tower {
      layer.owes(excess.catastrophe_demand(layer, exposure.subject_losses), payouts[k])
    }
  }
}

// Whatever the losses were, no layer is past its limit, each is shared as it was placed, and each
// charges just for what it restores.
pub spec fn Cover.allows(self, payouts: [Payout]) -> Bool {
  match self {
    :quota_share(terms) => payouts.size == 1 and terms.allows(payouts[0])
    :surplus(terms) => payouts.size == terms.layers.size
      and every k, layer in terms.layers { layer.allows(payouts[k]) }
    :per_risk(tower) => payouts.size == tower.size
      and every k, layer in tower { layer.allows(payouts[k]) }
    :catastrophe(tower) => payouts.size == tower.size
      and every k, layer in tower { layer.allows(payouts[k]) and payouts[k].loss <= layer.limit }
  }
}

// What the payouts recover is credited to the buildings whose losses called for it.
pub spec fn Cover.spreads(self, credits: [Int], exposure: Exposure, payouts: [Payout]) -> Bool {
  credits.size == exposure.buildings.size and match self {
    :quota_share(terms) => terms.spreads(credits, exposure, payouts)
    :surplus(terms) => is_spread_by_layer(credits, terms.slices_by_layer(exposure), payouts)
    :per_risk(tower) => {
      is_spread_by_layer(credits, excess.slices_by_layer(tower, exposure.subject_losses), payouts)
    }
    :catastrophe(_) => is_spread_in_proportion(credits, exposure.subject_losses, payouts)
  }
}

// Whatever earlier contracts paid, a quota share pays no more for a building than its cession of
// that building's original loss, rounded up.
pub spec fn Cover.keeps_to_cession(self, credits: [Int], buildings: [Building]) -> Bool {
  :quota_share(terms) = self else return true
  terms.keeps_to_cession(credits, buildings.map(building => Int(building.loss)))
}

// How much of a sum insured the cover was ceded and has placed. No event limit changes that.
internal spec fn Cover.placed_sum(self, building: Building, sum_insured: Int) -> Int {
  match self {
    :quota_share(terms) => terms.placed_sum(building, sum_insured)
    :surplus(terms) => terms.placed_sum(building.occupancy, sum_insured)
    :per_risk(_) | :catastrophe(_) => 0
  }
}
