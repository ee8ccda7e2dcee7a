# Reviews

## 2027-01-08, at af6a3e4
One bug, in snapping a clipped field. Everything was tried through callers that aren't committed.

### Bug: a cluster at the end of a clipped range snaps to a record with 0
An average here is the records' vectors, added in order and divided by their count.

- **Input.** `Field.number("load", :unscaled, clipped: true).optional()` trains on 2 and 5. Two
  records with a load of 2 and one with none average to [1.3333333333333333, 0.3333333333333333].
  Snap that, and decode the answer.
- **Right answer.** [2, 0], the vector of a load of 2. Every record that has a load has 2, and the
  profile's mean is 1.9999999999999998. README.md says that a mean past a clipped range snaps to
  that end's cell, and NOTES.md that a mean just under the range doesn't snap to 0. This isn't a
  record's own vector, so rule 9 doesn't excuse it.
- **What it did.** It gave [1.9999999999999998, 0], which decodes as **exactly 0**, with no warning.

The same happens with each scaling, at either end and inside a case. All of these are clipped:

| Field | Trained on | The average of | It snaps to, decoded | It should be |
|-|-|-|-|-|
| `:standard`, 1 place | 40, 120, 110 | Seven 40s | Exactly 0 | 40's cell |
| `:min_max`, 0 places, optional | -30, -18 | Nine -18s and two missing | Exactly 0 | -18's cell |
| `:standard`, 0 places | 0, 1, 2 | Six 0s | Within (-inf,0) | Exactly 0 |

In the first and last rows the average happens to equal another record's vector, so rule 9 and the
exception in NOTES.md ("for exactly that cell") allow the answer. It's still wrong that the typical
home among seven of area 40 has an area of 0, or that six counts of 0 give a negative one. Whoever
fixes this has to settle those two rows with rule 9, and with the open question in NOTES.md.

It's common. For a count with six values on the default scale, 14% to 17% of 10,000 clusters whose
2 to 30 numbers were all the smallest snapped wrongly, whether or not the field was optional. With
clipping off, none did.

### For the owner to decide
These look deliberate, but could hurt a user. Each was seen.

- **32-bit floats lose what keeps a clipped zero apart.** With `:min_max` and a range of 40 to 120,
  a stored 0 comes back in 40's cell. With a range of 0 to 4, a stored -999 comes back as exactly 0.
  So for a model that takes 32-bit floats, zero and an unseen number do encode alike.
- **A saved layout can lose its clipping with no warning.** The version before clipping loads a
  clipped layout, and encodes 9999 as 124.4875 where it should be 1. Today's version also drops the
  range if `"range"` is misspelled in a hand edit.
- **Clipping loses the numbers at the ends.** The smallest and largest training numbers no longer
  decode exactly. If all the training numbers are 5, then 5 decodes as (-inf,inf).
- **A misspelled case isn't refused.** Where `gas` is described, a later `Gas` encodes as unseen and
  its fields are dropped, even a NaN.
- **32-bit floats can change a price.** An unscaled 200000.01 snaps back as 200000.02.

### Tried, with nothing found
- 200,000 random clipped fields against their unclipped twins, with every scaling, 0 to 15 places
  and numbers up to about 1e307: their cells, their means and saving them.
- 300 layouts that each of three earlier versions saved, including the first release. They name,
  encode and decode as they did. A saved layout that's cut short at any byte is refused.
- Empty, quoted, invisible and look-alike names for fields, cases and categories, in one layout of
  8,736 columns. The columns' names differ, and the records and the layout come back.
- A million numbers, with no ties, many ties or one huge tie, in 1 bin up to the largest Int. Each
  took under a second.
- Sparse records. Learning takes time in fields times records, even if each record has two values:
  15 s for 10,000 optional fields and 100,000 records. Encoding those takes 10 s.

## 2027-01-09, at e92e16e
One more way to get a wrong 0 from a clipped field, and no other bug. The code hasn't changed since
the review above, so its bug is still open. Everything was tried from a separate program that adds
the package, and isn't committed.

### Bug: a clipped field's smallest price, stored as a 32-bit float, comes back as 0
- **Input.** `Field.number("price", places: 2, clipped: true)` trains on 4.99 and 29.99, as many of
  each. A price of 4.99 encodes as [-0.9999999999999999]. Narrow that to a 32-bit float, which gives
  [-1]. Snap it, and decode the answer.
- **Right answer.** [-0.9999999999999999], the record's own vector. Bringing back such rows is one
  of the jobs that `snap` is for, and this is a training record with three digits. With clipping
  off, it comes back as exactly 4.99.
- **What it did.** It gave [-1], which decodes as **exactly 0**, with no warning.

It's close to the bug above, but nothing is averaged, so a fix for averages alone would miss it. As
in two of that bug's rows, the vector equals that of a price of 0, so it has to be settled with rule
9 and the open question in NOTES.md. README.md promises 32-bit floats only "between the range's
ends", but doesn't warn that an end can turn into 0.

It's narrow. It hit 15% of 20,000 fields with two equally common prices, and none of 15,979 with
three.

### For the owner to decide
These follow the written rules, but could hurt a user. Each was seen.

- **`decode` doesn't refuse a scaled cell that no record has.** An area of 92.4 (`:min_max`, 1 place,
  trained on 40 to 120), stored as a 32-bit float, decodes as within
  [92.39999771118164,92.39999771118164]. That leaves out 92.4, and holds no number that the field
  accepts. A count's cell of 2.5 (`:unscaled`, 0 places) decodes as within [2.5,2.5]. So a caller who
  forgets `snap` may get no refusal, despite rule 7.
- **A 32-bit center can make up a mean.** An optional `heat` has the case `gas`, with an optional
  `kw` (`:min_max`, trained on 10 and 30). Of 42 homes, one has gas with no `kw`, and the rest have
  no `heat`. Their average rightly has nothing to read for `kw`. Narrowed to 32 bits, it has a mean
  of 10, since its missing share of 0.9999988 just clears the cutoff.
- **Rounding noise is stretched like real spread.** A `:standard` field that trains on 0.3 and
  0.1 + 0.2 gives them the cells -2 and 0, and gives 0.31 the cell 3.6e14. Trained on two 0.3s, it
  gives 0.31 the cell 0.01. A computed field that's meant to be constant can swamp a model.
- **A case with no training records isn't protected.** It gets its own column and not the unseen
  one, and its clipped `kw` encodes 9999 as 9999. `learn` gives no warning.
- **A binned number between zero and the smallest nonzero one is unseen.** Trained on 0, 5 and 10,
  both 3 and -500 get one column, though 3 is inside the training range.
- **An exact tie can snap upward.** Five true, five false and three missing flags give a share of
  0.5000000000000001, and snap to true. So did 75 of 841 such ties.
- **A minimum count hides no name.** A saved layout spells out a category that just one record had,
  such as an e-mail address.

### Tried, with nothing found
- 30,000 unclipped scales against exact fractions, from the smallest floats to the largest, with
  timestamps and outliers, and with shuffled training. Also the mean and the nearest cell of 178,000
  made-up cells in them.
- 3,000 binned fields with up to 40 different numbers and heavy ties, against the best possible cuts.
- 60,000 random edits of a saved layout. None panicked, and the 1,899 that loaded still name, snap,
  decode and save soundly.
- All three of those in JavaScript and WebAssembly builds, whose answers equal the native ones.
- Saving 60 to 65 levels of variants around five kinds of field, and a layout inside a user's own
  saved type. Whatever was saved loaded again.
- Pools of a thousand and of a million names. Each call on a layout takes about as long with either.
  A thousand tasks can share one layout.
- README.md's examples print what it says, and a program that imports the package can be released.
