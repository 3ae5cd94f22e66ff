# Reviews

## 2027-01-07, after the gross quota share
I found no wrong amount and no panic. I found two small bugs, and in both a good sheet is refused.

### What I tried
- 10,000 random programs against my own model of README.md and NOTES.md, with ties, scopes,
  every kind of cover and amounts up to 10^18. The JSON and both sheets always matched. In the 1,676
  that began with a gross quota share, making it net changed nothing.
- About 110 odd files by hand, and 4,000 generated sheets with free text in their extra columns.
- A million buildings with random, equal and ordered losses: 2 to 6 seconds through three contracts.
  Also 50,000 contracts, 100,000 lines, pipes, a full disk and a file cut short.
- The library, copied into a new project as README.md says. It builds and proves there.

### Bugs
Any valid contracts file shows them, such as example/contracts.json.

**1. Text in an ignored column can get a sheet with semicolons refused.** This one has a note of
several lines, quoted as a spreadsheet saves it:
```text
id;region;occupancy;loss;nota
a;maule;other;100;"Muro
Techo, luz
Agua, gas
Piso, losa"
```
It should settle a loss of 100, since README.md allows semicolons and says that other columns are
ignored. It exits with 1 and says `id: there's no column with this name`, though there is one. It's
accepted with the note on one line, with commas for the semicolons, or with 100 more rows. A heading
with many commas is refused in the same way:
```text
id;region;occupancy;loss;Calle, número, depto, comuna, ciudad, país
a;maule;other;100;Prat 12, Talca
```

**2. Two ignored columns with one heading get a sheet refused.**
```text
id,region,occupancy,loss,comuna,comuna
a,maule,other,100,Talca,Talca
```
It should settle a loss of 100, since other columns are ignored and no amount is in doubt. It exits
with 1 and says `two columns have the same name, on line 1`, without naming them.

### For the owner to decide
README.md or NOTES.md names each of 1 to 6. The amounts are for the ticket's house (loss 200, in
maule) and mill (loss 800, sum insured 2000).
1. **A gross quota share's credit can move to another building, and take away its later cover.**
   After a 100% quota share of the mill alone, a 30% gross one pays 200, all credited to the house,
   whose own 30% is 60. A per-risk layer above 50 on maule then pays 0, where it would pay 90 on the
   house's other 140. Nothing in the output says that a credit moved. See open question 2.
2. **A gross quota share that's partly placed can pay less than its share, though there's room.**
   After an 80% quota share, a 30% gross one placed 50% pays 100. The ticket's words give 150, and
   200 is left. See open question 1.
3. **A later contract pays for an earlier one's unplaced part.** After a layer of the whole 1000 placed
   60%, a 100% quota share pays the other 400. SPEC.md says that this part stays with the insurer.
4. **Slips that change the money without a warning.** With `Mill` in `excluded_buildings`, a 50% quota
   share pays 500 and not 100. So it does if `mill` is excluded and the sheet's id ends in U+2800, a
   blank that isn't refused as invisible. With 0 for the mill's sum insured, a surplus pays nothing
   for it, where a blank is refused.
5. **Two layers of one tower, written as two contracts,** pay 500 and 0 for the first and second 500
   of the 1000, without a warning.
6. **Many contracts on one building each are slow.** 3,000 of them and a surplus took 47 seconds on
   200,000 buildings, and I stopped them after 200 seconds on a million.
7. **A damaged sheet that's still valid CSV is settled.** example/losses.csv without its last four
   bytes reads a loss of 95,000,001 as 95,000. A lone `"` typed as a ditto mark, in the last, ignored
   column of two rows, drops the second building. The statement has no count of buildings to check.
