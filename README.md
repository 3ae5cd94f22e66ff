# Earthquake loss through reinsurance

A Stet library that passes one earthquake's insured losses through an ordered set of reinsurance
contracts. It itemizes what each reinsurer pays, what the insurer keeps, and the premium to restore
the cover that was used. A small command drives it.

## The command
```sh
stet build -o tmp/quake-loss
tmp/quake-loss example/losses.csv example/contracts.json
```
```text
Party                     Share of loss  Reinstatement premium
Andes Re                  5,360,000,000            150,000,000
Pacific Re                5,957,000,000            185,850,000
Austral Re                4,948,750,000            150,000,000
Retained by the insurer   1,929,250,001
Total                    18,195,000,001            485,850,000
```
Each contract follows, layer by layer, as in [example/statement.txt](example/statement.txt).
`--format json` prints the settlement for another program, `--format buildings` prints a CSV of each
building's recovery, and `--format cessions` prints one of what each surplus layer bears for each
building. It exits with 1 for a mistake in a file, 2 for a wrong command line or a file that can't be
read, and 3 if output was lost, even to a pipe that its reader closed.
A million buildings go through the example's contracts in about a second, and through a surplus of
two layers in about two. Every contract looks at every building, even if its scope names just one, so
a thousand such contracts take about 40 seconds.

In either printed sheet, an id or a contract's name gets a guarding `'` before it if a spreadsheet
would run it as a formula or change it as a number, as it would `007`. The `'` can also fall inside
one, after a comma or a semicolon, so `Torre A,-B` is printed as `Torre A,'-B`.

Amounts are whole pesos. Percentages are numbers such as `12.5`, with up to six places.

**The losses** are UTF-8 CSV, with a heading row and then one row for each building. The four needed
columns are `id`, `region`, `occupancy` and `loss`. An optional `sum_insured` is blank if it's unknown.
Any others are ignored, even if two have one heading. A repeat of one of the five is refused.
- The heading row alone decides the separator. It's whichever of comma, semicolon, tab and `|` gives
  the most of the four needed columns, or the first of those on a tie.
- A row with nothing in the five columns is skipped without a warning, whatever its other cells hold.
- Regions: `arica_y_parinacota`, `tarapaca`, `antofagasta`, `atacama`, `coquimbo`, `valparaiso`,
  `metropolitana`, `ohiggins`, `maule`, `nuble`, `biobio`, `araucania`, `los_rios`, `los_lagos`,
  `aysen`, `magallanes`.
- Occupancies: `residential`, `commercial`, `industrial`, `agricultural`, `public`, `other`.

**Check the statement's total against your own.** A damaged sheet that's still valid CSV is settled
without a warning. A file that's cut short can lose rows or digits, two stray quotes can hide a row in
a note, and the comma in `250,000` can be read as the start of the next column.

**The contracts** are JSON, in the order that they apply, as in
[example/contracts.json](example/contracts.json). Each has a `name`, a `cover` and an optional
`scope`. A scope may list `regions`, `occupancies`, `buildings` and `excluded_buildings`, and a
building has to pass every list that's given.

| Cover | It takes | Its terms |
|-|-|-|
| `quota_share` | A percentage of the loss | `cession`, `placement`, and an optional `event_limit` and `basis` |
| `surplus` | A percentage for each building, set by its sum insured | See below |
| `per_risk` | Each building's loss above a threshold | A list of layers, from the bottom up |
| `catastrophe` | A slice of the earthquake's total | The same |

The layers of one contract all see the same loss, and can't overlap. A layer's amounts are for 100%
of it, however much was placed.

| A per-risk or catastrophe layer's term | Meaning |
|-|-|
| `attachment`, `limit` | It covers up to `limit` pesos above the first `attachment` |
| `placement` | Each `reinsurer` and its `share`. What they leave of 100% stays with the insurer |
| `event_limit` | Optional. The most that it bears for the whole earthquake |
| `annual` | Optional. Without it, cover is restored for free, any number of times |
| `annual.premium` | The year's premium |
| `annual.reinstatements` | The price of each, in percent of `premium`. `[0, 100]` is one free and one at full price, so the year's cover is three times `limit` |
| `annual.used` | What it has already borne this year. For an aftershock, copy this from the last settlement |

**A quota share's `basis`** is `"net"`, the default, for a percentage of what earlier contracts left,
or `"gross"`, for a percentage of the original losses in its scope:
```json
{"quota_share": {"cession": 30, "basis": "gross", "placement": [{"reinsurer": "A", "share": 100}]}}
```
After a 20% quota share on a loss of 1000, that pays 300, where a net one pays 240. It's credited to
the buildings by their original losses, and for a later surplus it takes its part of the original
sums insured.

A building in its scope is *short* if less is left of its loss than the cession of its original loss.
If any is, each building's *part* is that cession, rounded up, or what's left of its loss if that's
less. The treaty then bears the total of the parts, up to its cession of the whole and its event
limit, and its recovery is credited in proportion to the parts. So on losses of 200 and 800, after a
per-risk layer has paid 600 of the second, the one above pays 260: 60 and 200.

**A surplus** is written as in [example/surplus.json](example/surplus.json). It needs the sum insured
of every building in its scope that has a loss, and the command exits with 1 if one is missing.

| A surplus's term | Meaning |
|-|-|
| `retention` | What the insurer keeps of each building's sum insured |
| `retention_by_occupancy` | Optional. It replaces `retention` for the occupancies that it lists |
| `layers` | From the bottom up. Each takes up to `lines` times the retention, and has a `placement` and an optional `event_limit`, as above |

```sh
tmp/quake-loss example/surplus.csv example/surplus.json --format cessions
```
```text
contract,layer,id,sum_insured,ceded,subject_loss,layer_loss,recovery
Surplus,1,shop,400,300,200,150,120
Surplus,1,mill,2000,200,1000,100,80
Surplus,2,mill,2000,250,1000,125,100
```
There's a row wherever `layer_loss`, which is before the event limit, is above 0. `sum_insured` and
`subject_loss` are what earlier contracts left.

**A name or an id** is refused, by the command and by the library, just if it's empty, begins or ends
with a space, isn't in Unicode's NFC, or has one of these:
- a control character, such as a tab or a line break, or one of the private U+10FE80 to U+10FEFF;
- any character but the ordinary space that Unicode lists as `White_Space`;
- any that it lists as `Default_Ignorable_Code_Point`, such as a zero-width space or a soft hyphen;
- U+2800, U+FFFC or U+1D159, which print as nothing.

The command first makes each no-break space (U+00A0) an ordinary one, joins each accent to its letter
(NFC), and trims the spaces and tabs around a sheet's cells. No list can catch every look-alike, and
**any other difference makes another name,** be it a capital, an accent or a doubled space. So
excluding `Casa 1` doesn't exclude `casa 1`, or a `Casa  1` with two spaces.

[NOTES.md](NOTES.md) has the rounding rules, and the others that the spec leaves open.

## The library
Copy src/reinsurance/ into your project, and import its reinsurance.stet by its path. This is
[example/demo.stet](example/demo.stet), which prints that Andes Re pays 400 and the insurer keeps 600.
```stet
import ../src/reinsurance/reinsurance { Building, Contract, Layer, Line, Losses, Program, settle }

fn main() {
  losses = Losses([
    Building { id: "mill", region: :biobio, occupancy: :industrial, loss: 900 },
    Building { id: "house", region: :maule, occupancy: :residential, loss: 100 },
  ])
  placement = [Line { reinsurer: "Andes Re", share: 80 }]
  layer = Layer { attachment: 300, limit: 500, placement }
  program = Program { contracts: [Contract { name: "Catastrophe", cover: :catastrophe([layer]) }] }

  settlement = settle(losses, program)
  for name, account in settlement.reinsurers { Console.print("{name} pays {account.recovery}") }
  Console.print("The insurer keeps {settlement.retained}")
}
```
`Losses(…)` fails if a building is listed twice or the total is too large to hold. `settle` changes
nothing, and fails only with `MissingSumInsured`, which names the `contract` and the `building`.
Terms that break a type's rule, such as shares over 100%, panic where they're built. If they come
from outside, read them with `json.decode_strict<Program>`, which fails and says where. Check a
building's id with `Name.of(unicode.nfc(id))`, which is none if it's refused. To read a sheet with no
`sum_insured` column by `csv.decode<Building>`, list that column in `allow_missing`.

A gross quota share is `QuotaShare { cession: 30, basis: :gross, placement }`.

A surplus is `:surplus(Surplus { … })`, as in [src/caller.tests](src/caller.tests). The rows of the
sheet of cessions are in `settlement.contracts[c].layers[k].cessions`, where the contract's name is
`settlement.contracts[c].contract` and the layer's number is `k + 1`. The JSON leaves them out.

## What's proved, and what isn't
Proved of `settle`, for all the losses and programs that can be built:
- It returns a settlement, unless a building in a surplus's scope has a loss and no sum insured. Then
  it always fails, and names the first such contract and its first such building. Nothing overflows
  or panics, as long as memory lasts.
- Recoveries plus the retained loss equal the original loss to the peso, whether they're added up by
  reinsurer, by contract, by layer or by building.
- The contracts apply in order. Each pays only out of what the earlier ones left of the buildings in
  its scope, which is its `subject_loss`, and leaves the others alone. A building is in scope exactly
  when it passes every list.
- Each layer bears all that its terms call for on that loss, up to its event limit and what remained
  of its annual limit, and no more. A quota share counts as one layer.
- A gross quota share instead bears its percentage of the original losses in its scope, rounded down,
  up to its event limit and, if a building is short, the total of the parts.
- A quota share never pays more for a building than its cession of that building's original loss,
  rounded up.
- Given the original losses and sums insured, as a first contract is, a quota share pays, credits and
  leaves the same on either basis. That the two whole settlements are then equal is only tested.
- A layer's reinsurers together pay the placed share of its loss, rounded down, and are owed that
  share of its reinstatement premium. No other layer of the contract picks up the rest, though a
  later contract can.
- Each line's recovery and premium is within a peso of its proportion of those totals. That's less
  than one peso above its exact share of the whole layer, and less than two below.
- A reinsurer's totals are the sums of its own lines, and only a reinsurer with a line is listed.
- A layer's used, remaining and restored cover follow exactly from its loss and its annual terms.
  Each reinstatement is charged at its own rate for the cover that it restores. Nothing is charged
  when nothing is restored, and a quota share or a surplus never charges.
- No building recovers more than it lost.
- A recovery is credited to the buildings in proportion to what's left of their losses, within a peso.
  For a per-risk or surplus layer, it's by their losses in that layer, within a peso for each layer.
- A gross quota share's recovery is credited by their original losses, or by their parts if a building
  is short, within a peso.
- A surplus sees just the sum insured that earlier quota shares and surpluses left. Each layer is
  ceded up to its own lines of that, above the retention and the lower layers. It takes the same part
  of the building's loss, rounded down, counting that loss only up to the sum insured that it sees.
- A surplus layer never bears more for a building than the sum ceded to it, and nothing for one within
  its retention.
- A surplus layer's cessions list just the buildings on which it has a loss, in order, and add up to
  its recovery, to the peso. Each one's recovery is within a peso of its proportion, and its other
  amounts are exact. No other kind of layer has cessions.

Where the proofs stop:
- Every rule about a surplus's amounts takes the building's retention as given. Looking it up in
  `retention_by_occupancy`, or falling back on `retention`, is only tested.
- These are only tested too, by examples and against a separate model:
  - who gets a spare peso, among lines or among buildings;
  - that a building's cessions show the same spare pesos that it was credited with;
  - the order in which the reinsurers are listed.

  The model is compared on every field of a settlement, for amounts of any size and up to 24 contracts.
- They start at `Losses` and `Program`, and end at `Settlement`. Reading the files, the four output
  formats and the exit codes are only tested, by examples, damaged input and scripts that run the
  built command.
- They take two names to be the same only if they're spelled the same. That an accent's encoding
  can't make a second name, and that just the characters listed above are refused, is only tested.
  A misspelled id in a scope isn't caught, and matches no building.

Checked at run time, as the input is built: amounts, lines and percentages are in range, shares add up to
at most 100%, layers don't overlap, `used` is within the annual limit, the totals fit in 63 bits,
names have none of the refused characters and are in Unicode's NFC, and they aren't repeated
among buildings or among contracts.
