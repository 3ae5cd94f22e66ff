// Draws losses and programs at random, for the comparison with the model.

import random { Rng }
import ./annual { AnnualTerms, Rate }
import ./contracts { Contract, Program }
import ./covers { Cover }
import ./layers { Layer }
import ./losses { Building, Losses, Occupancy, Region }
import ./money { Percent, Pesos, Share, whole }
import ./names { Name }
import ./placement { Line }
import ./quota_share { Basis, QuotaShare }
import ./samples { layer, placed_with }
import ./scope { Scope }
import ./surplus { Retention, RetentionByOccupancy, Surplus, SurplusLayer }

const reinsurers: [Str] = ["A", "B", "C"]
const shares: [Share] = [10, 25, 33.333333, 50, 100]
const bases: [Basis?] = [none, :net, :gross, :gross]
const rates: [Rate] = [0, 37.5, 100, 150]

data Scale {
  unit: Int,  // Every bound on an amount is a multiple of this many pesos.
  buildings: Int,
  contracts: Int,
  list_size: Int,  // A tower's layers, a layer's reinstatements and its lines are bounded by this.
  regions: List<Region>,
  occupancies: List<Occupancy>,
  has_odd_shares: Bool = false,
}

// Up to 7 losses of under 100 pesos, and 5 contracts.
pub fn small(edit rng: Rng) -> (Losses, Program) {
  draw(edit rng, Scale {
    unit: 1,
    buildings: 8,
    contracts: 6,
    list_size: 4,
    regions: [:maule, :biobio],
    occupancies: [:residential, :industrial],
  })
}

// Up to 39 losses of any size up to 10^15 pesos, and 24 contracts.
pub fn large(edit rng: Rng) -> (Losses, Program) {
  unit = 10.pow(rng.below(14))
  draw(edit rng, Scale {
    unit,
    buildings: 40,
    contracts: 25,
    list_size: 7,
    regions: Region.all,
    occupancies: Occupancy.all,
    has_odd_shares: true,
  })
}

// A small draw that begins with a per-risk layer and then a gross quota share, for which the layer
// often leaves too little. The other draws seldom do.
pub fn short(edit rng: Rng) -> (Losses, Program) {
  (losses, later) = small(edit rng)
  risk = Contract { name: "risk", cover: :per_risk([layer(100, attachment: rng.below(60))]) }
  terms = QuotaShare {
    cession: shares[rng.below(shares.size)],
    basis: :gross,
    event_limit: if rng.below(4) == 0 { rng.below(100) } else { none },
    placement: placed_with("B", if rng.below(2) == 0 { 100 } else { 80 }),
  }

  scope = later.contracts.last()?.scope else Scope {}
  gross = Contract { name: "gross", scope, cover: :quota_share(terms) }
  (losses, Program { contracts: [risk, gross] + later.contracts })
}

fn draw(edit rng: Rng, scale: Scale) -> (Losses, Program) {
  buildings = List.filled_by(rng.below(scale.buildings), i => Building {
    id: "b{i}",
    region: scale.regions[rng.below(scale.regions.size)],
    occupancy: scale.occupancies[rng.below(scale.occupancies.size)],
    loss: rng.below(100 * scale.unit),
    sum_insured: draw_sum_insured(edit rng, scale),
  })

  contracts = List.filled_by(rng.below(scale.contracts), i => Contract {
    name: "c{i}",
    scope: draw_scope(edit rng, scale),
    cover: draw_cover(edit rng, scale),
  })

  (Losses(buildings), Program { contracts })
}

// Few are unknown, since one is enough for a refusal. Many are below the building's loss.
fn draw_sum_insured(edit rng: Rng, scale: Scale) -> Pesos? {
  if rng.below(4 * scale.buildings) == 0 { none } else { rng.below(150 * scale.unit) }
}

fn draw_scope(edit rng: Rng, scale: Scale) -> Scope {
  var scope = Scope {}
  if rng.below(4) == 0 {
    scope.regions = Set.of(rng.sample(scale.regions, scale.regions.size / 2))
  }

  if rng.below(4) == 0 {
    scope.occupancies = Set.of(rng.sample(scale.occupancies, scale.occupancies.size / 2))
  }

  if rng.below(6) == 0 {
    scope.buildings = Set<Name>.of(["b{rng.below(3)}", "b{rng.below(scale.buildings)}"])
  }

  if rng.below(6) == 0 {
    scope.excluded_buildings.add("b{rng.below(scale.buildings / 2)}")
  }

  scope
}

fn draw_share(edit rng: Rng, scale: Scale) -> Share {
  if scale.has_odd_shares and rng.below(2) == 0 { return Percent.units(1 + rng.below(whole / 2)) }
  shares[rng.below(shares.size)]
}

fn draw_lines(edit rng: Rng, scale: Scale) -> List<Line> {
  var lines = List<Line>(), placed = 0
  for _ in 0..rng.below(scale.list_size + 1) {
    share = draw_share(edit rng, scale)
    if placed + share.units > whole { continue }
    placed += share.units
    lines.push(Line { reinsurer: reinsurers[rng.below(3)], share })
  }

  lines
}

fn draw_event_limit(edit rng: Rng, scale: Scale) -> Pesos? {
  if rng.below(3) == 0 { rng.below(50 * scale.unit) } else { none }
}

fn draw_tower(edit rng: Rng, scale: Scale) -> List<Layer> {
  var tower = List<Layer>(), top = 0
  for _ in 0..rng.below(scale.list_size) {
    attachment = top + rng.below(2) * rng.below(30 * scale.unit)
    limit = 1 + rng.below(30 * scale.unit)
    top = attachment + limit
    reinstatements = List.filled_by(rng.below(scale.list_size), _ => rates[rng.below(rates.size)])
    used = rng.below(limit * (reinstatements.size + 1) + 1)
    annual = AnnualTerms { premium: rng.below(200 * scale.unit), reinstatements, used }
    tower.push(Layer {
      attachment,
      limit,
      event_limit: draw_event_limit(edit rng, scale),
      annual: if rng.below(4) == 0 { none } else { annual },
      placement: draw_lines(edit rng, scale),
    })
  }

  tower
}

fn draw_retention(edit rng: Rng, scale: Scale) -> Retention { 1 + rng.below(30 * scale.unit) }

fn draw_surplus(edit rng: Rng, scale: Scale) -> Surplus {
  var retention_by_occupancy: RetentionByOccupancy? = none
  if rng.below(2) == 0 {
    retention_by_occupancy = RetentionByOccupancy {
      industrial: draw_retention(edit rng, scale),
      public: draw_retention(edit rng, scale),
    }
  }

  layers = List.filled_by(rng.below(scale.list_size), _ => SurplusLayer {
    lines: 1 + rng.below(4),
    event_limit: draw_event_limit(edit rng, scale),
    placement: draw_lines(edit rng, scale),
  })

  Surplus { retention: draw_retention(edit rng, scale), retention_by_occupancy, layers }
}

fn draw_cover(edit rng: Rng, scale: Scale) -> Cover {
  match rng.below(4) {
    0 => :per_risk(draw_tower(edit rng, scale))
    1 => :catastrophe(draw_tower(edit rng, scale))
    2 => :surplus(draw_surplus(edit rng, scale))
    else => :quota_share(QuotaShare {
      cession: draw_share(edit rng, scale),
      basis: bases[rng.below(bases.size)],
      event_limit: draw_event_limit(edit rng, scale),
      placement: draw_lines(edit rng, scale),
    })
  }
}
