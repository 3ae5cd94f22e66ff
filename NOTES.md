# Notes

## Open questions
1. **May a later contract cover the part of an earlier layer that nobody underwrote?** The spec says
   that it "stays with the insurer", and also that each contract applies to "what earlier contracts
   left". Here the unplaced part goes back into the insurer's loss, so a later contract in the list
   does see it, as is usual in the market. Another layer of the same contract never does. So a loss
   of 100 in a layer that's 60% placed, followed by a 100% quota share, leaves the insurer 0. On the
   other reading it would keep 40.
2. **Do the layers of one tower see the same loss?** Here they do, if they're listed in one
   contract. Listed as separate contracts, each sees only what the one before it left. So on a loss
   of 200, a layer of the first 100 and one of the next 100 pay 200 as one contract, and 100 as two.
3. **Is the premium to restore cover reduced for the part of the year that has passed?** The spec
   gives no dates, so here it's pro rata to the amount restored, and not to time.
4. **Should a scope be refused if it names a building that isn't in the losses?** Here it's accepted,
   since an undamaged building may have no row. So an id in `excluded_buildings` that's misspelled,
   or in another case, excludes nothing, and the reinsurer is billed. Refusing it would mean that the
   losses have to list every building that a scope names, with 0 if it's undamaged.
5. **May rounding take one reinsurer past its own share of a limit?** Here only the layer's limit is
   exact: two halves of a limit of 101 pay 51 and 50. The excess is under a peso for each line and
   earthquake. Rounding every line down would end it, and leave the spare pesos with the insurer.
6. **Is the sheet of buildings for Excel or for other programs?** Here it's UTF-8 with commas and no
   byte-order mark. Excel that's set up for Chile wants semicolons, and the mark to show accents.

## Rules that must always hold
1. What the reinsurers pay and what the insurer keeps add up to the original loss, to the peso.
2. Nobody recovers the same peso twice: a contract sees only what earlier ones left, and no building
   recovers more than it lost.
3. A contract responds only to buildings within its scope.
4. A contract never pays beyond its remaining limit, and pays all that it owes up to that limit.
5. The part of a layer that nobody underwrote goes back to the insurer, and no layer of that contract
   pays for it (see question 1). No reinsurer pays for another's share, beyond a line's spare peso.
6. The insurer is charged only for cover that this earthquake used and that can be restored.

## Other rules
- A cession, a layer's placed share and each reinstatement's premium are rounded down, so a fraction
  of a peso stays with the insurer. The statement counts a placed share's fraction as unplaced.
- When an amount is divided among reinsurers or buildings, the spare pesos go to the largest
  remainders, and on a tie to whichever is listed first. Since the placed share is rounded first, a
  line can end up over a peso below its exact share of the layer, though never two.
- A recovery is credited to the buildings in scope in proportion to what's left of their losses, or
  for a per-risk layer, to their losses within that layer. That's what later contracts see.
- The unplaced part of a layer uses up its limits too, and earns no premium.
- Used cover is always restored while a reinstatement remains. The premium is reported beside the
  loss, and isn't netted against a recovery or added to the retained loss.
- One earthquake may use several of a per-risk layer's reinstatements, but at most one limit of a
  catastrophe layer.
- A quota share has no annual limit and no reinstatements.
- An empty `regions`, `occupancies` or `buildings` list allows no building. A `null` there, or
  for `event_limit` or `annual`, is the same as leaving it out.
- Names are compared exactly, with their case and accents. A reinsurer may have two lines on a layer.
- A name or an id is refused if it has a line break, a tab, a control character, an invisible
  character or an unusual space. The command first makes each no-break space an ordinary one and
  joins each accent to its letter (Unicode's NFC), and prints names that way. It doesn't do that for
  a JSON `\u` escape, and neither does the library, so there both are refused.
- A loss such as `250.000` is refused, since in Chile the point marks thousands.
- The total loss, each annual limit, and the price of all of a program's reinstatements each have to
  fit in 63 bits.
- In the sheet of buildings, an id gets a `'` before it if a spreadsheet would run it as a formula
  or change it as a number, as it would `007`.
- A file that isn't UTF-8 counts as one that can't be read, so the command exits with 2.
- In the JSON output, `retained_by_building` is in the order of the losses file, and a layer's
  `annual.premium` is the reinstatement premium for 100% of it.
