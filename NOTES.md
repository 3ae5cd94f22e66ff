# Notes

## Open questions
1. **May a later contract cover the part of an earlier layer that nobody underwrote?** The spec says
   that it "stays with the insurer", and also that each contract applies to "what earlier contracts
   left". Here the unplaced part goes back into the insurer's loss, so a later contract in the list
   does see it, as is usual in the market. Another layer of the same contract never does.
2. **Do the layers of one tower see the same loss?** Here they do, if they're listed in one
   contract. Listed as separate contracts, each sees only what the one before it left.
3. **Is the premium to restore cover reduced for the part of the year that has passed?** The spec
   gives no dates, so here it's pro rata to the amount restored, and not to time.

## Rules that must always hold
1. What the reinsurers pay and what the insurer keeps add up to the original loss, to the peso.
2. Nobody recovers the same peso twice: a contract sees only what earlier ones left, and no building
   recovers more than it lost.
3. A contract responds only to buildings within its scope.
4. A contract never pays beyond its remaining limit, and pays all that it owes up to that limit.
5. The part of a layer that nobody underwrote stays with the insurer, and no reinsurer pays for
   another's share.
6. The insurer is charged only for cover that this earthquake used and that can be restored.

## Other rules
- A cession, a layer's placed share and each reinstatement's premium are rounded down, so a fraction
  of a peso stays with the insurer. The statement counts a placed share's fraction as unplaced.
- When an amount is divided among reinsurers or buildings, the spare pesos go to the largest
  remainders, and on a tie to whichever is listed first. Since the placed share is rounded first, a
  line can end up over a peso below its exact share of the layer, though never two.
- A recovery is credited to the buildings in scope in proportion to what's left of their losses, or
  for a per-risk layer, to their losses within that layer. That's what later contracts see.
- The unplaced part of a layer uses up its limits too, and earns no premium.
- Used cover is always restored while a reinstatement remains. The premium is reported beside the
  loss, and isn't netted against a recovery or added to the retained loss.
- One earthquake may use several of a per-risk layer's reinstatements, but at most one limit of a
  catastrophe layer.
- A quota share has no annual limit and no reinstatements.
- An empty `regions`, `occupancies` or `buildings` list allows no building. A scope may name a
  building that has no loss, so a misspelled id there isn't caught.
- Names are compared exactly, with their case and accents. A reinsurer may have two lines on a layer.
- A name or an id is refused if it has a line break, a tab, a control character, an invisible
  character or an unusual space. The command first makes each no-break space an ordinary one and
  joins each accent to its letter (Unicode's NFC), and prints names that way. It doesn't do that for
  a JSON `\u` escape, and neither does the library, so there both are refused.
- A loss such as `250.000` is refused, since in Chile the point marks thousands.
- The total loss, each annual limit, and the price of all of a program's reinstatements each have to
  fit in 63 bits.
- In the sheet of buildings, an id that a spreadsheet would run as a formula gets a `'` before it.
- In the JSON output, `retained_by_building` is in the order of the losses file, and a layer's
  `annual.premium` is the reinstatement premium for 100% of it.
