// What the contracts so far have left of each building, and what the next one sees of that.
//
// Both types keep a list for each kind of amount, with one item for each building, in the order of
// the losses. A record for each building would have every contract copy all the amounts.

import ./losses { Building, Losses }
import ./money { Pesos }
import ./scope { Scope }

// What the insurer still holds, as the contracts apply one after another. Only a surplus reads
// `sums_left`, so `settle` stops updating them at the last one.
pub type Remainder {
  pub readonly buildings: [Building],  // As they were before any contract.
  pub readonly sums_left: List<Int>,   // Of the sums insured. One that's unknown counts as 0.
  pub readonly losses_left: List<Int>,
}
  claim @sums_left.size == @losses_left.size == @buildings.size
  claim every sum in @sums_left { sum >= 0 }
  claim every i in 0..@buildings.size { 0 <= @losses_left[i] <= @buildings[i].loss }
  claim @losses_left.sum() <= @buildings.sum(building => building.loss) <= Int.max_value()

// What one contract sees.
pub type Exposure {
  pub readonly scope: read Scope,
  pub readonly buildings: [Building],
  pub readonly sums_left: [Int],
  pub readonly subject_losses: List<Int>,  // What's left of each loss, or 0 if it's out of scope.
}
  claim @sums_left.size == @subject_losses.size == @buildings.size
  claim every sum in @sums_left { sum >= 0 }
  claim every i, building in @buildings {
    0 <= @subject_losses[i] <= if @scope.covers(building) { Int(building.loss) } else { 0 }
  }

  claim @subject_losses.sum() <= @buildings.sum(building => building.loss) <= Int.max_value()

// Before the first contract, everything is left.
internal fn Remainder.new(losses: Losses) -> Remainder {
  Remainder {
    buildings: losses.buildings,
    sums_left: losses.buildings.map(building => Int(building.sum_insured else 0)),
    losses_left: losses.buildings.map(building => Int(building.loss)),
  }
}

// What a contract with this scope should see.
pub spec fn Remainder.within(self, scope: Scope) -> Exposure {
  subject_losses = range_list(0, @buildings.size)
    .map(i => if scope.covers(@buildings[i]) { @losses_left[i] } else { 0 })
  Exposure { scope, buildings: @buildings, sums_left: @sums_left, subject_losses }
}

internal fn Remainder.exposure(self, scope: Scope) -> Exposure {
  claim never panics
  claim identical(result, @within(scope))

  subject_losses = List.filled_by(@buildings.size, i => {
    if scope.covers(@buildings[i]) { @losses_left[i] } else { 0 }
  })

  Exposure { scope, buildings: @buildings, sums_left: @sums_left, subject_losses }
}

// Takes what a contract pays for each building off its loss.
internal fn Remainder.recover(edit self, credits: [Int]) {
  proved require credits.size == @buildings.size
  proved require every i in 0..credits.size { 0 <= credits[i] <= @losses_left[i] }
  claim never panics
  claim @buildings == old @buildings and @sums_left == old @sums_left
  claim every i in 0..credits.size { @losses_left[i] == (old @losses_left)[i] - credits[i] }
  claim @losses_left.sum() == (old @losses_left).sum() - credits.sum()

  for i, credit in credits { @losses_left[i] -= credit }
}

internal fn Remainder.set_sum_left(edit self, i: Size, sum: Pesos) {
  proved require i < @buildings.size

  @sums_left[i] = sum
}

internal fn Remainder.into_losses_left(take self) -> List<Int> { take @losses_left }

// Each building's loss before any contract, or 0 if it's out of scope.
pub spec fn Exposure.original_losses(self) -> [Int] {
  @buildings.map(building => if @scope.covers(building) { Int(building.loss) } else { 0 })
}

internal fn Exposure.find_original_losses(self) -> List<Int> {
  claim never panics
  claim result == @original_losses() and result.sum() <= Int.max_value()

  original =
    @buildings.map(building => if @scope.covers(building) { Int(building.loss) } else { 0 })
  prove original.sum() <= @buildings.sum(building => building.loss)
  original
}
