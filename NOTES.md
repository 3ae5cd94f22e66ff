# Notes

## Open questions
1. **May a later contract cover the part of an earlier layer that nobody underwrote?** The spec says
   that it "stays with the insurer", and also that each contract applies to "what earlier contracts
   left". Here the unplaced part goes back into the insurer's loss, so a later contract in the list
   does see it, as is usual in the market. Another layer of the same contract never does.
2. **Do the layers of one tower see the same loss?** Here they do, if they're listed in one
   contract. Listed as separate contracts, each sees only what the one before it left.
3. **Is the premium to restore cover reduced for the part of the year that has passed?** The spec
   gives no dates, so here it's pro rata to the amount restored, and not to time.

## Rules that must always hold
1. What the reinsurers pay and what the insurer keeps add up to the original loss, to the peso.
2. Nobody recovers the same peso twice: a contract sees only what earlier ones left, and no building
   recovers more than it lost.
3. A contract responds only to buildings within its scope.
4. A contract never pays beyond its remaining limit, and pays all that it owes up to that limit.
5. The part of a layer that nobody underwrote stays with the insurer, and no reinsurer pays for
   another's share.
6. The insurer is charged only for cover that this earthquake used and that can be restored.
