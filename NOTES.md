# Notes

## Rules that must always hold
1. What the reinsurers pay and what the insurer keeps add up to the original loss, to the peso.
2. Nobody recovers the same peso twice: a contract bears only what earlier ones left, and no building
   recovers more than it lost.
3. A contract responds only to buildings within its scope.
4. A contract never pays beyond its remaining limit, and pays all that it owes up to that limit.
5. The part of a layer that nobody underwrote goes back to the insurer, and no layer of that contract
   pays for it. No reinsurer pays for another's share, beyond a line's spare peso.
6. The insurer is charged only for cover that this earthquake used and that can be restored.
7. A surplus layer never bears more for a building than the sum ceded to it, and nothing for one
   within its retention.
8. A surplus layer's rows in the sheet of cessions add up to its recovery, to the peso.
9. A gross quota share that comes first in the order gives the same settlement as a net one.
10. A gross quota share never pays more for a building than its cession of that building's original
    loss, rounded up.
11. In a well-formed sheet, what the ignored cells below the heading row hold never changes the
    answer.

## Other rules
These are the rules that neither SPEC.md nor README.md gives.

### Amounts
- **Rounding.** A cession, a layer's placed share and each reinstatement's premium are rounded down, so
  a fraction of a peso stays with the insurer. The statement counts a placed share's fraction as
  unplaced.
- **Spare pesos.** When an amount is divided among reinsurers or buildings, they go to the largest
  remainders, and on a tie to whichever is listed first. So only a whole layer's limit is exact, and a
  reinsurer may go under a peso past its own share of it, for each line and earthquake. Two halves of a
  limit of 101 pay 51 and 50. A per-risk cover or a surplus divides each layer's recovery among the
  buildings by itself, and a catastrophe cover divides its layers' total once.
- **The unplaced part** of a layer uses up its limits too, and earns no premium.
- **Reinstatements.** Used cover is always restored while one remains. One earthquake may use several
  of a per-risk layer's, but at most one limit of a catastrophe layer. A quota share or a surplus has
  none, and no annual limit. The premium is pro rata to the amount restored, and not to time. It's
  reported beside the loss, and isn't netted against a recovery or added to the retained loss.
- **A gross quota share** counts a building as short even if it lacks only a fraction of a peso, as
  with 50 left of a cession of 50.5. Its placement applies to what it bears, even if that's less than
  its cession. On a loss of 1000 after an 80% quota share, a 30% gross one bears 200. Placed 50%, it
  pays 100.
- **A surplus** cedes nothing of a sum insured of 0, and what an event limit cuts off goes to no other
  layer of that contract. A missing sum insured is refused if the original loss is above 0, even if
  earlier contracts paid all of that loss or the surplus has no layers.
- **The sum insured that's left** for a later surplus doesn't depend on any event limit. Within its
  scope, a quota share takes off the sum times its cession times its placed share, rounded down once. A
  gross one leaves 0 if its part of the original is more than was left. Each surplus layer takes off
  its ceded sum times its placed share, rounded down. Other covers take nothing off.

### Input
- A loss or a sum insured such as `250.000` is refused, since in Chile the point marks thousands.
- The total loss, each annual limit, and the price of all of a program's reinstatements each have to
  fit in 63 bits. So does each sum insured, but not their total.
- A file that isn't UTF-8 counts as one that can't be read.
- A heading is compared without the spaces around it, so `loss` and ` loss` are a repeat. Its case
  counts, so `Loss` is an ignored column.
- An empty `regions`, `occupancies` or `buildings` list allows no building. A `null` there, or for
  `basis`, `event_limit`, `annual`, `retention_by_occupancy` or one of its occupancies, is the same as
  leaving it out.
- A reinsurer may have two lines on a layer.
- The command doesn't respell a JSON `\u` escape, so a no-break space or a separate accent that's
  written that way is refused.

### Output
- The command prints a name as it respelled it.
- The sheets of buildings and of cessions are UTF-8, with commas and no byte-order mark.
- In the sheet of cessions, a row is there even if nothing is recovered, and its `subject_loss` isn't
  cut down to the sum insured.
- In the JSON, `retained_by_building` is in the order of the losses file, and a layer's
  `annual.premium` is the reinstatement premium for 100% of it.
