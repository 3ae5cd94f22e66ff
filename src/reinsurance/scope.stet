// Which buildings a contract covers.

import ./losses { Building, Occupancy, Region }
import ./names { Name }

// A building has to meet every condition that's given. One that's left out allows any building, and
// an empty set allows none.
pub data Scope {
  regions: Set<Region>? = none,
  occupancies: Set<Occupancy>? = none,
  buildings: Set<Name>? = none,
  excluded_buildings: Set<Name> = Set(),
}

pub fn Scope.covers(self, building: Building) -> Bool {
  claim result
    == ((if @regions is some(regions) { regions.has(building.region) })
      and (if @occupancies is some(kinds) { kinds.has(building.occupancy) })
      and (if @buildings is some(ids) { ids.has(building.id) })
      and not @excluded_buildings.has(building.id))

  if @regions is some(regions) and not regions.has(building.region) { return false }
  if @occupancies is some(kinds) and not kinds.has(building.occupancy) { return false }
  if @buildings is some(ids) and not ids.has(building.id) { return false }
  not @excluded_buildings.has(building.id)
}
