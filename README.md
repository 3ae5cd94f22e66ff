# Earthquake loss through reinsurance

An insurer buys insurance of its own, called reinsurance, so that it doesn't bear a disaster alone.
After an earthquake in Chile, this program tells the insurer how much of the loss each reinsurer
pays, how much the insurer keeps, and what it owes to restore the cover that it used. It's a library
written in Stet, with a small command that drives it.

## A first example
The command reads two files. The first, [example/first.csv](example/first.csv), lists the loss on
each building, in whole pesos:
```csv
id,region,occupancy,loss
house,maule,residential,200
mill,biobio,industrial,800
```
The second, [example/first.json](example/first.json), lists the contracts in the order that they
apply. Andes Re pays the part of each building's loss that's above 500, up to 1,000 for a building.
Pacific Re then pays 20% of what's left.
```json
{"contracts": [
  {"name": "Large losses", "cover": {"per_risk": [
    {"attachment": 500, "limit": 1000, "placement": [{"reinsurer": "Andes Re", "share": 100}]}
  ]}},
  {"name": "A fifth", "cover": {"quota_share":
    {"cession": 20, "placement": [{"reinsurer": "Pacific Re", "share": 100}]}
  }}
]}
```
Build the command, and run it from the top of this project:
```sh
stet build -o tmp/quake-loss
tmp/quake-loss example/first.csv example/first.json
```
It prints this statement:
```text
Party                    Share of loss  Reinstatement premium
Andes Re                           300                      0
Pacific Re                         140                      0
Retained by the insurer            560
Total                            1,000                      0

1. Large losses pays 300 of the 1,000 left in its scope
   Layer 1           Loss  Premium
     Andes Re, 100%   300        0
     Whole layer      300

2. A fifth pays 140 of the 700 left in its scope
   Layer 1             Loss  Premium
     Pacific Re, 100%   140        0
     Whole layer        140
```
Only the mill lost more than 500, so Andes Re pays 300. That leaves 700, of which Pacific Re pays 140,
and the insurer keeps the other 560.

For a larger example, [example/losses.csv](example/losses.csv) and
[example/contracts.json](example/contracts.json) give [example/statement.txt](example/statement.txt).

## The words that this page uses
- A **settlement** is the whole answer for one earthquake. A **recovery** is what reinsurers pay.
- A contract's **scope** is the buildings that it covers, and its **cover** says how it pays.
- A **layer** is one band of a contract's cover, such as the 1,000 pesos above the first 500. What it
  **bears** is the loss that falls on it, within its limits.
- A layer's **placement** says which reinsurers underwrote it. Each has a **line** there, with its
  share. What their shares leave of 100% is **unplaced**, and stays with the insurer.
- To **cede** is to pass something on to reinsurers, and a **cession** is what's passed on.
- A building's **sum insured** is the amount that it's insured for.
- A **reinstatement** restores cover that a loss has used up, and the insurer may owe a premium for it.

## The losses
The losses are a sheet in UTF-8 CSV, with a heading row and then one row for each building. The four
needed columns are `id`, `region`, `occupancy` and `loss`. A fifth, `sum_insured`, is optional, and is
blank where it's unknown. Any others are ignored. Amounts are whole pesos.
- The regions are `arica_y_parinacota`, `tarapaca`, `antofagasta`, `atacama`, `coquimbo`,
  `valparaiso`, `metropolitana`, `ohiggins`, `maule`, `nuble`, `biobio`, `araucania`, `los_rios`,
  `los_lagos`, `aysen` and `magallanes`.
- The occupancies are `residential`, `commercial`, `industrial`, `agricultural`, `public` and `other`.
- A row with nothing in the five columns is skipped without a warning, whatever its other cells hold.

**Check the statement's total against your own.** A damaged sheet that's still valid CSV is settled
without a warning. A file that's cut short can lose rows or digits, two stray quotes can hide a row in
a note, and the comma in `250,000` can be read as the start of the next column.

## The contracts
The contracts are JSON, in the order that they apply. Each has a `name`, a `cover` and an optional
`scope`. Amounts are whole pesos, and percentages are numbers such as `12.5`, with up to six places.

Each contract applies to what the earlier ones left. So its recovery is **credited** to the buildings
that it was paid for, and the next contract sees the rest of each building's loss.

A scope may list `regions`, `occupancies`, `buildings` and `excluded_buildings`, and a building has to
pass every list that's given. It may name a building that isn't in the losses, since an undamaged one
may have no row. **So a misspelled id in a scope isn't caught,** and matches no building.

There are four kinds of cover.

| Cover | What it takes |
|-|-|
| `per_risk` | Each building's loss above a threshold |
| `catastrophe` | A slice of the earthquake's total |
| `quota_share` | A percentage of the loss |
| `surplus` | A percentage for each building, set by its sum insured |

The layers of one contract all see the same loss, and can't overlap. So on a loss of 200, a layer of
the first 100 and one of the next 100 pay 200 as one contract, but only 100 as two.

A layer's amounts are for 100% of it, however much was placed. No other layer of its contract picks up
the unplaced part, though a later contract can. So a loss of 100 in a layer that's 60% placed,
followed by a 100% quota share, leaves the insurer 0.

### Per-risk and catastrophe covers
Each is a list of layers, from the bottom up.

| A layer's term | Meaning |
|-|-|
| `attachment`, `limit` | It covers up to `limit` pesos above the first `attachment` |
| `placement` | Each `reinsurer` and its `share` |
| `event_limit` | Optional. The most that it bears for the whole earthquake |
| `annual` | Optional. Without it, cover is restored for free, any number of times |
| `annual.premium` | The year's premium |
| `annual.reinstatements` | The price of each, in percent of `premium`. `[0, 100]` is one free and one at full price, so the year's cover is three times `limit` |
| `annual.used` | What it has already borne this year. For an aftershock, copy this from the last settlement |

### Quota shares
A quota share counts as one layer. It has a `cession`, which is the percentage that it takes, a
`placement` and an optional `event_limit`. Its optional `basis` is `"net"`, the default, for a
percentage of what earlier contracts left, or `"gross"`, for a percentage of the original losses in
its scope:
```json
{"quota_share": {"cession": 30, "basis": "gross", "placement": [{"reinsurer": "A", "share": 100}]}}
```
After a 20% quota share on a loss of 1000, that pays 300, where a net one pays 240. It's credited to
the buildings by their original losses, and for a later surplus it takes its part of the original
sums insured.

A building in its scope is *short* if less is left of its loss than the cession of its original loss.
If any is, each building's *part* is that cession, rounded up, or what's left of its loss if that's
less. The contract then bears the total of the parts, up to its cession of the whole and its event
limit, and its recovery is credited in proportion to the parts. So on losses of 200 and 800, after a
per-risk layer has paid 600 of the second, the one above pays 260: 60 and 200.

### Surpluses
Of each building's sum insured, a surplus leaves the insurer a fixed amount, called the *retention*,
and cedes what's above that to its layers in turn. Each layer then bears the same part of the
building's loss as it has of the sum insured. Whatever is beyond the last layer stays with the insurer.

A surplus needs the sum insured of every building in its scope that has a loss, and the command exits
with 1 if one is missing. [example/surplus.json](example/surplus.json) shows how one is written.

| A surplus's term | Meaning |
|-|-|
| `retention` | What the insurer keeps of each building's sum insured |
| `retention_by_occupancy` | Optional. It replaces `retention` for the occupancies that it lists |
| `layers` | From the bottom up. Each takes up to `lines` times the retention, and has a `placement` and an optional `event_limit`, as above |

Here `lines` is just a whole number, and has nothing to do with the lines of a placement.

The sheet of cessions shows what each of its layers bears for each building:
```sh
tmp/quake-loss example/surplus.csv example/surplus.json --format cessions
```
```text
contract,layer,id,sum_insured,ceded,subject_loss,layer_loss,recovery
Surplus,1,shop,400,300,200,150,120
Surplus,1,mill,2000,200,1000,100,80
Surplus,2,mill,2000,250,1000,125,100
```
There's a row wherever `layer_loss`, which is before the event limit, is above 0. `sum_insured` and
`subject_loss` are what earlier contracts left.

## The output
| Option | What it prints |
|-|-|
| None | The statement: each party's share, and then each contract, layer by layer |
| `--format json` | The settlement, for another program |
| `--format buildings` | A CSV of each building's recovery |
| `--format cessions` | A CSV of what each surplus layer bears for each building |

## The library
Copy src/reinsurance/ into your project, and import its reinsurance.stet by its path. This is
[example/demo.stet](example/demo.stet), which prints that Andes Re pays 400 and the insurer keeps 600.
```stet
import ../src/reinsurance/reinsurance { Building, Contract, Layer, Line, Losses, Program, settle }

fn main() {
  losses = Losses([
    Building { id: "mill", region: :biobio, occupancy: :industrial, loss: 900 },
    Building { id: "house", region: :maule, occupancy: :residential, loss: 100 },
  ])
  placement = [Line { reinsurer: "Andes Re", share: 80 }]
  layer = Layer { attachment: 300, limit: 500, placement }
  program = Program { contracts: [Contract { name: "Catastrophe", cover: :catastrophe([layer]) }] }

  settlement = settle(losses, program)
  for name, account in settlement.reinsurers { Console.print("{name} pays {account.recovery}") }
  Console.print("The insurer keeps {settlement.retained}")
}
```
`Losses(…)` fails if a building is listed twice or the total is too large to hold. `settle` changes
nothing, and fails only with `MissingSumInsured`, which names the `contract` and the `building`.
Terms that break a type's rule, such as shares over 100%, panic where they're built. If they come
from outside, read them with `json.decode_strict<Program>`, which fails and says where. Check a
building's id with `Name.of(unicode.nfc(id))`, which is none if it's refused. To read a sheet with no
`sum_insured` column by `csv.decode<Building>`, list that column in `allow_missing`.

A gross quota share is `QuotaShare { cession: 30, basis: :gross, placement }`.

A surplus is `:surplus(Surplus { … })`, as in [src/caller.tests](src/caller.tests). The rows of the
sheet of cessions are in `settlement.contracts[c].layers[k].cessions`, where the contract's name is
`settlement.contracts[c].contract` and the layer's number is `k + 1`. The JSON leaves them out.

## The fine print
[NOTES.md](NOTES.md) has the rounding rules, and the other rules that this page leaves out.

**Exit codes.** The command exits with 1 for a mistake in a file, 2 for a wrong command line or a file
that can't be read, and 3 if output was lost, even to a pipe that its reader closed.

**Speed.** A million buildings go through example/contracts.json in about a second, and through a
surplus of two layers in about two. Every contract looks at every building, even if its scope names
just one, so a thousand such contracts take about 40 seconds.

**The heading row** alone decides the separator of the losses. It's whichever of comma, semicolon, tab
and `|` gives the most of the four needed columns, or the first of those on a tie. Ignored columns may
share a heading, but a repeat of one of the five is refused.

**In either printed sheet,** an id or a contract's name gets a guarding `'` before it if a spreadsheet
would run it as a formula or change it as a number, as it would `007`. The `'` can also fall inside
one, after a comma or a semicolon, so `Torre A,-B` is printed as `Torre A,'-B`.

**A name or an id** is refused, by the command and by the library, just if it's empty, begins or ends
with a space, isn't in Unicode's NFC, or has one of these:
- a control character, such as a tab or a line break, or one of the private U+10FE80 to U+10FEFF;
- any character but the ordinary space that Unicode lists as `White_Space`;
- any that it lists as `Default_Ignorable_Code_Point`, such as a zero-width space or a soft hyphen;
- U+2800, U+FFFC or U+1D159, which print as nothing.

The command first makes each no-break space (U+00A0) an ordinary one, joins each accent to its letter
(NFC), and trims the spaces and tabs around a sheet's cells. No list can catch every look-alike, and
**any other difference makes another name,** be it a capital, an accent or a doubled space. So
excluding `Casa 1` doesn't exclude `casa 1`, or a `Casa  1` with two spaces.

## What's proved, and what's only tested
The compiler proves these promises of the library's `settle`, for all the losses and contracts that
it can be given:
- **No peso is lost or paid twice.** What the reinsurers pay and what the insurer keeps add up to the
  original loss, and no building recovers more than it lost.
- **A contract pays only for buildings in its scope,** and only out of what earlier contracts left.
- **A layer bears all that its terms call for, and never goes past its limits.**
- **A contract never pays the unplaced part of its own layers.**

Reading the two files and printing the answer are only tested. So are who gets a spare peso when an
amount doesn't divide evenly, and the choice of a surplus's retention for each building.

### All that's proved
- `settle` returns a settlement, unless a building in a surplus's scope has a loss and no sum insured.
  Then it always fails, and names the first such contract and its first such building. Nothing
  overflows or panics, as long as memory lasts.
- Recoveries plus the retained loss equal the original loss to the peso, whether they're added up by
  reinsurer, by contract, by layer or by building.
- The contracts apply in order. Each pays only out of what the earlier ones left of the buildings in
  its scope, which is its `subject_loss`, and leaves the others alone. A building is in scope exactly
  when it passes every list.
- Each layer bears all that its terms call for on that loss, up to its event limit and what remained
  of its annual limit, and no more. A quota share counts as one layer.
- A gross quota share instead bears its percentage of the original losses in its scope, rounded down,
  up to its event limit and, if a building is short, the total of the parts.
- A quota share never pays more for a building than its cession of that building's original loss,
  rounded up.
- Given the original losses and sums insured, as a first contract is, a quota share pays, credits and
  leaves the same on either basis. That the two whole settlements are then equal is only tested.
- A layer's reinsurers together pay the placed share of its loss, rounded down, and are owed that
  share of its reinstatement premium. No other layer of the contract picks up the rest, though a
  later contract can.
- Each line's recovery and premium is within a peso of its proportion of those totals. That's less
  than one peso above its exact share of the whole layer, and less than two below.
- A reinsurer's totals are the sums of its own lines, and only a reinsurer with a line is listed.
- A layer's used, remaining and restored cover follow exactly from its loss and its annual terms.
  Each reinstatement is charged at its own rate for the cover that it restores. Nothing is charged
  when nothing is restored, and a quota share or a surplus never charges.
- No building recovers more than it lost.
- A recovery is credited to the buildings in proportion to what's left of their losses, within a peso.
  For a per-risk or surplus layer, it's by their losses in that layer, within a peso for each layer.
- A gross quota share's recovery is credited by their original losses, or by their parts if a building
  is short, within a peso.
- A surplus sees just the sum insured that earlier quota shares and surpluses left. Each layer is
  ceded up to its own lines of that, above the retention and the lower layers. It takes the same part
  of the building's loss, rounded down, counting that loss only up to the sum insured that it sees.
- A surplus layer never bears more for a building than the sum ceded to it, and nothing for one within
  its retention.
- A surplus layer's cessions list just the buildings on which it has a loss, in order, and add up to
  its recovery, to the peso. Each one's recovery is within a peso of its proportion, and its other
  amounts are exact. No other kind of layer has cessions.

### Where the proofs stop
- Every rule about a surplus's amounts takes the building's retention as given. Looking it up in
  `retention_by_occupancy`, or falling back on `retention`, is only tested.
- These are only tested too, by examples and against a separate model:
  - who gets a spare peso, among lines or among buildings;
  - that a building's cessions show the same spare pesos that it was credited with;
  - the order in which the reinsurers are listed.

  The model is compared on every field of a settlement, for amounts of any size and up to 24 contracts.
- The proofs start at `Losses` and `Program`, and end at `Settlement`. Reading the files, the four
  output formats and the exit codes are only tested, by examples, damaged input and scripts that run
  the built command.
- They take two names to be the same only if they're spelled the same. That an accent's encoding
  can't make a second name, and that just the characters listed above are refused, is only tested.

Some rules are checked at run time, as the input is built. Amounts, a surplus's `lines` and percentages
must be in range, shares must add up to at most 100%, layers can't overlap, `used` must be within the
annual limit, and the totals must fit in 63 bits. Names must have none of the refused characters and
be in Unicode's NFC, and can't be repeated among buildings or among contracts.

To run the proofs and the tests, use `stet prove --thorough` and `stet test --thorough --scripts`.
