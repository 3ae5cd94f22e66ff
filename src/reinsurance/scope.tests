const mill = Building { id: "mill", region: :biobio, occupancy: :industrial, loss: 1 }

test "a scope with no conditions covers every building" (building: Building) {
  expect Scope {}.covers(building)
}

test "a building has to meet every condition" {
  region: Region = each(Region.biobio, Region.maule)
  occupancy: Occupancy = each(Occupancy.industrial, Occupancy.public)
  id: Name = each("mill", "school")
  scope = Scope {
    regions: Set.of([region]),
    occupancies: Set.of([occupancy]),
    buildings: Set.of([id]),
  }

  expect scope.covers(mill) == (region == :biobio and occupancy == :industrial and id == "mill")
}

test "an empty set allows no building" {
  expect not Scope { regions: Set<Region>() }.covers(mill)
  expect not Scope { occupancies: Set<Occupancy>() }.covers(mill)
  expect not Scope { buildings: Set<Name>() }.covers(mill)
}

test "an exclusion wins over a listing" {
  ids = Set<Name>.of(["mill"])
  expect not Scope { buildings: ids, excluded_buildings: ids }.covers(mill)
}
