# Reviews

## 2027-01-07, after the gross quota share
I found no wrong amount and no panic. I found two small bugs, and in both a good sheet is refused.

### What I tried
- 10,000 random programs against my own model of README.md and NOTES.md, with ties, scopes,
  every kind of cover and amounts up to 10^18. The JSON and both sheets always matched. In the 1,676
  that began with a gross quota share, making it net changed nothing.
- About 110 odd files by hand, and 4,000 generated sheets with free text in their extra columns.
- A million buildings with random, equal and ordered losses: 2 to 6 seconds through three contracts.
  Also 50,000 contracts, 100,000 lines, pipes, a full disk and a file cut short.
- The library, copied into a new project as README.md says. It builds and proves there.

### Bugs
Any valid contracts file shows them, such as example/contracts.json.

**1. Text in an ignored column can get a sheet with semicolons refused.** This one has a note of
several lines, quoted as a spreadsheet saves it:
```text
id;region;occupancy;loss;nota
a;maule;other;100;"Muro
Techo, luz
Agua, gas
Piso, losa"
```
It should settle a loss of 100, since README.md allows semicolons and says that other columns are
ignored. It exits with 1 and says `id: there's no column with this name`, though there is one. It's
accepted with the note on one line, with commas for the semicolons, or with 100 more rows. A heading
with many commas is refused in the same way:
```text
id;region;occupancy;loss;Calle, número, depto, comuna, ciudad, país
a;maule;other;100;Prat 12, Talca
```

**2. Two ignored columns with one heading get a sheet refused.**
```text
id,region,occupancy,loss,comuna,comuna
a,maule,other,100,Talca,Talca
```
It should settle a loss of 100, since other columns are ignored and no amount is in doubt. It exits
with 1 and says `two columns have the same name, on line 1`, without naming them.

### For the owner to decide
README.md or NOTES.md names each of 1 to 6. The amounts are for the ticket's house (loss 200, in
maule) and mill (loss 800, sum insured 2000).
1. **A gross quota share's credit can move to another building, and take away its later cover.**
   After a 100% quota share of the mill alone, a 30% gross one pays 200, all credited to the house,
   whose own 30% is 60. A per-risk layer above 50 on maule then pays 0, where it would pay 90 on the
   house's other 140. Nothing in the output says that a credit moved. See open question 2.
2. **A gross quota share that's partly placed can pay less than its share, though there's room.**
   After an 80% quota share, a 30% gross one placed 50% pays 100. The ticket's words give 150, and
   200 is left. See open question 1.
3. **A later contract pays for an earlier one's unplaced part.** After a layer of the whole 1000 placed
   60%, a 100% quota share pays the other 400. SPEC.md says that this part stays with the insurer.
4. **Slips that change the money without a warning.** With `Mill` in `excluded_buildings`, a 50% quota
   share pays 500 and not 100. So it does if `mill` is excluded and the sheet's id ends in U+2800, a
   blank that isn't refused as invisible. With 0 for the mill's sum insured, a surplus pays nothing
   for it, where a blank is refused.
5. **Two layers of one tower, written as two contracts,** pay 500 and 0 for the first and second 500
   of the 1000, without a warning.
6. **Many contracts on one building each are slow.** 3,000 of them and a surplus took 47 seconds on
   200,000 buildings, and I stopped them after 200 seconds on a million.
7. **A damaged sheet that's still valid CSV is settled.** example/losses.csv without its last four
   bytes reads a loss of 95,000,001 as 95,000. A lone `"` typed as a ditto mark, in the last, ignored
   column of two rows, drops the second building. The statement has no count of buildings to check.

## 2027-01-07, a second look at the same code
I found no wrong amount and no panic. Both bugs above are still there. I found two more ways to get
a good sheet refused, and neither is likely to be common.

### What I tried
- 2,000 random programs with no gross quota share, through this build and the one from before that
  ticket (8c9c1ed). All four formats were the same, byte for byte.
- 1,000 random programs through six earthquakes each, copying `used` from one to the next. No layer
  passed its annual limit, and each year's premium was within rounding of the exact price. Every
  line of the 6,000 statements matched the JSON.
- Cases 1 to 7 of the gross ticket and of the surplus ticket, for who pays and who keeps what.
- About 200 odd files and command lines: ways to write a number, JSON of the wrong shape, repeated
  keys, padded headings, ids that look like formulas, a link, and the output piped back in. Also
  1,500 sheets with notes of several lines, which were all read rightly.
- 16,000 columns, 100,000 layers, and a million reinstatements, blank rows or ids in a scope: under
  2 seconds each. A million buildings took 10 seconds through 50 quota shares, and 4 seconds and
  800 MB for the cessions of five surplus layers.
- The library, from a caller of my own: a million calls of `settle` in 2 seconds, and programs,
  buildings and settlements written out and read back. Only the cessions were lost, as README.md says.

### Bugs
example/contracts.json shows both. Each sheet should settle a loss of 100, since README.md says that
other columns are ignored.

**3. Bug 1 also refuses a sheet with commas,** if the note has semicolons or tabs:
```text
id,region,occupancy,loss,nota
a,maule,other,100,"Muro
Techo; luz
Agua; gas
Piso; losa"
```
It exits with 1 and says `id: there's no column with this name`. It's accepted without the
semicolons. Also, bug 1 isn't only in short sheets: its heading with many commas is still refused
with 500 rows under it.

**4. A Greek question mark (U+037E) in an ignored cell gets a sheet with semicolons refused.** Make it
with `printf 'id;region;occupancy;loss;nota\na;maule;other;100;x\315\276\n'`. It exits with 1 and says
`a row has a different number of cells than the header, on line 2`, though both have five. It's
accepted if the cell is quoted, or in a sheet with commas.

### For the owner to decide
The surplus ticket (ada037c) already settled 3 and 5 above, and the misspelled id in 4, as right.

8. **A thousands comma can be read as the next column.** Under
   `id,region,occupancy,loss,sum_insured`, the hand-typed row `a,maule,other,250,000` settles a loss of
   250, with a sum insured of 0 and no warning. It's refused if the row ends in the comma for its
   blank sum insured. The row is valid CSV, so this is like 7.
9. **A doubled space makes another name.** With `Casa 1` excluded, a 50% quota share still pays 50 of
   a loss of 100 on `Casa  1`, and a sheet may list both. A space at either end is trimmed or refused.
10. **The `'` in a printed sheet can go inside an id.** `Torre A,-B` is printed as `Torre A,'-B`, which
    guards a spreadsheet that's set to another separator. NOTES.md says only that one goes before an
    id, so a program that strips that one won't find the building.
