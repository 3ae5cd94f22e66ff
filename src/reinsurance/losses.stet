// One earthquake's insured losses, by building.

import csv
import ./money { Pesos }
import ./names { Name, repeated_name }

// Chile's sixteen regions, from north to south. They're cases and not text, since a misspelled
// region would silently put a building outside a contract's scope.
pub type Region =
  | arica_y_parinacota
  | tarapaca
  | antofagasta
  | atacama
  | coquimbo
  | valparaiso
  | metropolitana
  | ohiggins
  | maule
  | nuble
  | biobio
  | araucania
  | los_rios
  | los_lagos
  | aysen
  | magallanes

pub type Occupancy = residential | commercial | industrial | agricultural | public | other

// `loss` is what the insurer owes its policyholders for the building, after their deductibles.
pub data Building {
  id: Name,
  region: Region,
  occupancy: Occupancy,
  loss: Pesos,
  sum_insured: Pesos? = none,  // It's none if it's unknown. Only a surplus needs it.
}

pub Building is csv.Csv

pub type LossesError = repeated_building(Name) | total_too_large

LossesError is Shown {
  fn text(self) -> Text {
    match self {
      :repeated_building(id) => "the building {id} is listed twice"
      :total_too_large => "the losses add up to more than {Int.max_value().with_commas()} pesos"
    }
  }
}

pub type Losses { pub readonly buildings: List<Building>, pub readonly total: Pesos }
  claim @total == @buildings.sum(building => building.loss)
  // A building on two rows would meet a per-risk layer's threshold and limit twice.
  claim @buildings.all_distinct(building => building.id)

pub fn Losses.new(take buildings: List<Building>) -> Losses {
  spec given = old buildings

  claim succeeds
    == (given.all_distinct(building => building.id)
      and given.sum(building => building.loss) <= Int.max_value())
  claim if succeeds { result.buildings == given }

  if repeated_name(buildings, building => building.id) is some(id) {
    fail LossesError.repeated_building(id)
  }

  total =
    Int.of(buildings.sum(building => i128(building.loss))) else fail LossesError.total_too_large
  Losses { buildings, total }
}
