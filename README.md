# Earthquake loss through reinsurance

A Stet library that passes one earthquake's insured losses through an ordered set of reinsurance
contracts. It itemizes what each reinsurer pays, what the insurer keeps, and the premium to restore
the cover that was used. A small command drives it.

## The command
```sh
stet build -o tmp/quake-loss
tmp/quake-loss example/losses.csv example/contracts.json
```
```text
Party                     Share of loss  Reinstatement premium
Andes Re                  5,360,000,000            150,000,000
Pacific Re                5,957,000,000            185,850,000
Austral Re                4,948,750,000            150,000,000
Retained by the insurer   1,929,250,001
Total                    18,195,000,001            485,850,000
```
Each contract follows, layer by layer, as in [example/statement.txt](example/statement.txt).
`--format json` prints the whole settlement for another program, and `--format buildings` prints a
CSV of each building's recovery. It exits with 1 for a mistake in a file, 2 for a wrong command line
or a file that can't be read, and 3 if output was lost. A million buildings go through the example's
contracts in about a second.

Amounts are whole pesos. Percentages are numbers such as `12.5`, with up to six places.

**The losses** are UTF-8 CSV, with commas or semicolons, and one row for each building. The columns
are `id`, `region`, `occupancy` and `loss`, and any others are ignored.
- Regions: `arica_y_parinacota`, `tarapaca`, `antofagasta`, `atacama`, `coquimbo`, `valparaiso`,
  `metropolitana`, `ohiggins`, `maule`, `nuble`, `biobio`, `araucania`, `los_rios`, `los_lagos`,
  `aysen`, `magallanes`.
- Occupancies: `residential`, `commercial`, `industrial`, `agricultural`, `public`, `other`.

**The contracts** are JSON, in the order that they apply, as in
[example/contracts.json](example/contracts.json). Each has a `name`, a `cover` and an optional
`scope`. A scope may list `regions`, `occupancies`, `buildings` and `excluded_buildings`, and a
building has to pass every list that's given.

| Cover | It takes | Its terms |
|-|-|-|
| `quota_share` | A percentage of the loss | `cession`, `placement`, and an optional `event_limit` |
| `per_risk` | Each building's loss above a threshold | A list of layers, from the bottom up |
| `catastrophe` | A slice of the earthquake's total | The same |

The layers of one contract all see the same loss, and can't overlap. A layer's amounts are for 100%
of it, however much was placed.

| A layer's term | Meaning |
|-|-|
| `attachment`, `limit` | It covers up to `limit` pesos above the first `attachment` |
| `placement` | Each `reinsurer` and its `share`. What they leave of 100% stays with the insurer |
| `event_limit` | Optional. The most that it bears for the whole earthquake |
| `annual` | Optional. Without it, cover is restored for free, any number of times |
| `annual.premium` | The year's premium |
| `annual.reinstatements` | The price of each, in percent of `premium`. `[0, 100]` is one free and one at full price, so the year's cover is three times `limit` |
| `annual.used` | What it has already borne this year. For an aftershock, copy this from the last settlement |

[NOTES.md](NOTES.md) has the rounding rules, and the questions that the spec leaves open.

## The library
Copy src/reinsurance/ into your project, and import its reinsurance.stet by its path. This is
[example/demo.stet](example/demo.stet), which prints that Andes Re pays 400 and the insurer keeps 600.
```stet
import ../src/reinsurance/reinsurance { Building, Contract, Layer, Line, Losses, Program, settle }

fn main() {
  losses = Losses([
    Building { id: "mill", region: :biobio, occupancy: :industrial, loss: 900 },
    Building { id: "house", region: :maule, occupancy: :residential, loss: 100 },
  ])
  placement = [Line { reinsurer: "Andes Re", share: 80 }]
  layer = Layer { attachment: 300, limit: 500, placement }
  program = Program { contracts: [Contract { name: "Catastrophe", cover: :catastrophe([layer]) }] }

  settlement = settle(losses, program)
  for name, account in settlement.reinsurers { Console.print("{name} pays {account.recovery}") }
  Console.print("The insurer keeps {settlement.retained}")
}
```
`Losses(…)` fails if a building is listed twice or the total is too large to hold. `settle` can't
fail, and changes nothing. Terms that break a type's rule, such as shares over 100%, panic where
they're built. If they come from outside, read them with `json.decode_strict<Program>`, which fails
and says where.

## What's proved, and what isn't
Proved of every settlement that the library returns:
- Recoveries plus the retained loss equal the original loss to the peso, whether they're added up by
  reinsurer, by contract, by layer or by building.
- No building recovers more than it lost, and one that's outside every scope recovers nothing.
- No layer bears more than its event limit or what remained of its annual limit, and no catastrophe
  layer more than its limit.
- A layer's reinsurers together pay the placed share of its loss, rounded down, and are owed that
  share of its reinstatement premium. None pays a whole peso more than its own share.

Proved of each contract, given what's left of each building's loss:
- It counts only buildings within its scope, and leaves the others' losses alone.
- Each layer bears exactly what its terms call for, unless that's past a limit, and then it bears
  exactly up to that limit.
- Each reinstatement is charged at its own rate for the cover that it restores. Nothing is charged
  when nothing is restored.

Only tested, by examples and against a separate peso-by-peso model: which buildings a scope matches,
that each contract is handed just what the one before it left, how a recovery is spread over
buildings and a premium over reinsurers, and that each payment reaches the right reinsurer's total.
Reading the files, printing, and that accepted input never overflows are tested by examples and
generated input.

Checked at run time, as the input is built: amounts and percentages are in range, shares add up to
at most 100%, layers don't overlap, `used` is within the annual limit, and names aren't repeated
among buildings or among contracts.
