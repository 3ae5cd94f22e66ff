# Notes

## Rules that must always hold
1. What the reinsurers pay and what the insurer keeps add up to the original loss, to the peso.
2. Nobody recovers the same peso twice: a contract bears only what earlier ones left, and no building
   recovers more than it lost.
3. A contract responds only to buildings within its scope.
4. A contract never pays beyond its remaining limit, and pays all that it owes up to that limit.
5. The part of a layer that nobody underwrote goes back to the insurer, and no layer of that contract
   pays for it. No reinsurer pays for another's share, beyond a line's spare peso.
6. The insurer is charged only for cover that this earthquake used and that can be restored.
7. A surplus layer never bears more for a building than the sum ceded to it, and nothing for one
   within its retention.
8. A surplus layer's rows in the sheet of cessions add up to its recovery, to the peso.
9. A gross quota share that comes first in the order gives the same settlement as a net one.
10. A gross quota share never pays more for a building than its cession of that building's original
    loss, rounded up.
11. In a well-formed sheet, what the ignored cells below the heading row hold never changes the
    answer.

## Other rules
- A later contract may cover the part of an earlier layer that nobody underwrote. So a loss of 100 in
  a layer that's 60% placed, followed by a 100% quota share, leaves the insurer 0.
- Layers see the same loss only if they're listed in one contract. So on a loss of 200, a layer of the
  first 100 and one of the next 100 pay 200 as one contract, and 100 as two.
- The premium to restore cover is pro rata to the amount restored, and not to time.
- A scope may name a building that isn't in the losses, since an undamaged one may have no row. So an
  id in `excluded_buildings` that's misspelled, or in another case, excludes nothing.
- Only a layer's limit is exact, and rounding may take a reinsurer under a peso past its own share of
  it, for each line and earthquake. Two halves of a limit of 101 pay 51 and 50.
- The sheets of buildings and of cessions are UTF-8, with commas and no byte-order mark.
- A cession, a layer's placed share and each reinstatement's premium are rounded down, so a fraction
  of a peso stays with the insurer. The statement counts a placed share's fraction as unplaced.
- When an amount is divided among reinsurers or buildings, the spare pesos go to the largest
  remainders, and on a tie to whichever is listed first. Since the placed share is rounded first, a
  line can end up over a peso below its exact share of the layer, though never two.
- A recovery is credited to the buildings in scope in proportion to what's left of their losses, or
  for a per-risk or surplus layer, to their losses within that layer, or for a gross quota share, as
  README.md says. That's what later contracts see.
- A gross quota share's cession is a percentage of the original losses in its scope, but its
  `subject_loss` is still what earlier contracts left there.
- A building is short even if it lacks only a fraction of a peso, as with 50 left of a cession of 50.5.
- A gross quota share's placement applies to what it bears, even if that's less than its cession. On
  a loss of 1000 after an 80% quota share, a 30% gross one bears 200. Placed 50%, it pays 100.
- The unplaced part of a layer uses up its limits too, and earns no premium.
- Used cover is always restored while a reinstatement remains. The premium is reported beside the
  loss, and isn't netted against a recovery or added to the retained loss.
- One earthquake may use several of a per-risk layer's reinstatements, but at most one limit of a
  catastrophe layer.
- A quota share or a surplus has no annual limit and no reinstatements.
- Of each building's sum insured, a surplus leaves the insurer its retention, and each layer in turn
  takes up to `lines` times that retention. What's beyond the last layer stays with the insurer.
- A surplus layer's loss on a building is what's left of its loss, counted only up to the sum insured,
  times the sum ceded, divided by the sum insured, rounded down. A sum insured of 0 cedes nothing.
  What an event limit cuts off goes to no other layer of that contract.
- A surplus uses the sum insured that earlier contracts left, whatever their event limits. Within its
  scope, a quota share takes off the sum times its cession times its placed share, rounded down once,
  and each surplus layer takes off its ceded sum times its placed share, rounded down. Per-risk and
  catastrophe contracts take nothing off. A gross quota share works its part out from the original sum
  insured, and leaves 0 if that's more than was left.
- A settlement is refused if a building in a surplus's scope has an original loss above 0 and no sum
  insured, even if earlier contracts paid all of that loss or the surplus has no layers. The refusal
  names the first such contract, and its first such building.
- The sheet of cessions has a row wherever a surplus layer's loss on a building is above 0, even if
  nothing is recovered. Its `subject_loss` isn't cut down to the sum insured.
- An empty `regions`, `occupancies` or `buildings` list allows no building. A `null` there, or
  for `basis`, `event_limit`, `annual`, `retention_by_occupancy` or one of its occupancies, is the
  same as leaving it out.
- A reinsurer may have two lines on a layer.
- The command prints a name as it respelled it. It doesn't respell a JSON `\u` escape, so a no-break
  space or a separate accent that's written that way is refused.
- A heading is compared without the spaces around it, so `loss` and ` loss` are a repeat.
- A loss or a sum insured such as `250.000` is refused, since in Chile the point marks thousands.
- The total loss, each annual limit, and the price of all of a program's reinstatements each have to
  fit in 63 bits. So does each sum insured, but not their total.
- A file that isn't UTF-8 counts as one that can't be read, so the command exits with 2.
- In the JSON output, `retained_by_building` is in the order of the losses file, and a layer's
  `annual.premium` is the reinstatement premium for 100% of it.
