# Reviews

## 2027-01-08, at af6a3e4
One bug, in snapping a clipped field. Everything was tried through callers that aren't committed.

### Bug: a cluster at the end of a clipped range snaps to a record with 0
An average here is the records' vectors, added in order and divided by their count.

- **Input.** `Field.number("load", :unscaled, clipped: true).optional()` trains on 2 and 5. Two
  records with a load of 2 and one with none average to [1.3333333333333333, 0.3333333333333333].
  Snap that, and decode the answer.
- **Right answer.** [2, 0], the vector of a load of 2. Every record that has a load has 2, and the
  profile's mean is 1.9999999999999998. README.md says that a mean past a clipped range snaps to
  that end's cell, and NOTES.md that a mean just under the range doesn't snap to 0. This isn't a
  record's own vector, so rule 9 doesn't excuse it.
- **What it did.** It gave [1.9999999999999998, 0], which decodes as **exactly 0**, with no warning.

The same happens with each scaling, at either end and inside a case. All of these are clipped:

| Field | Trained on | The average of | It snaps to, decoded | It should be |
|-|-|-|-|-|
| `:standard`, 1 place | 40, 120, 110 | Seven 40s | Exactly 0 | 40's cell |
| `:min_max`, 0 places, optional | -30, -18 | Nine -18s and two missing | Exactly 0 | -18's cell |
| `:standard`, 0 places | 0, 1, 2 | Six 0s | Within (-inf,0) | Exactly 0 |

In the first and last rows the average happens to equal another record's vector, so rule 9 and the
exception in NOTES.md ("for exactly that cell") allow the answer. It's still wrong that the typical
home among seven of area 40 has an area of 0, or that six counts of 0 give a negative one. Whoever
fixes this has to settle those two rows with rule 9, and with the open question in NOTES.md.

It's common. For a count with six values on the default scale, 14% to 17% of 10,000 clusters whose
2 to 30 numbers were all the smallest snapped wrongly, whether or not the field was optional. With
clipping off, none did.

### For the owner to decide
These look deliberate, but could hurt a user. Each was seen.

- **32-bit floats lose what keeps a clipped zero apart.** With `:min_max` and a range of 40 to 120,
  a stored 0 comes back in 40's cell. With a range of 0 to 4, a stored -999 comes back as exactly 0.
  So for a model that takes 32-bit floats, zero and an unseen number do encode alike.
- **A saved layout can lose its clipping with no warning.** The version before clipping loads a
  clipped layout, and encodes 9999 as 124.4875 where it should be 1. Today's version also drops the
  range if `"range"` is misspelled in a hand edit.
- **Clipping loses the numbers at the ends.** The smallest and largest training numbers no longer
  decode exactly. If all the training numbers are 5, then 5 decodes as (-inf,inf).
- **A misspelled case isn't refused.** Where `gas` is described, a later `Gas` encodes as unseen and
  its fields are dropped, even a NaN.
- **32-bit floats can change a price.** An unscaled 200000.01 snaps back as 200000.02.

### Tried, with nothing found
- 200,000 random clipped fields against their unclipped twins, with every scaling, 0 to 15 places
  and numbers up to about 1e307: their cells, their means and saving them.
- 300 layouts that each of three earlier versions saved, including the first release. They name,
  encode and decode as they did. A saved layout that's cut short at any byte is refused.
- Empty, quoted, invisible and look-alike names for fields, cases and categories, in one layout of
  8,736 columns. The columns' names differ, and the records and the layout come back.
- A million numbers, with no ties, many ties or one huge tie, in 1 bin up to the largest Int. Each
  took under a second.
- Sparse records. Learning takes time in fields times records, even if each record has two values:
  15 s for 10,000 optional fields and 100,000 records. Encoding those takes 10 s.
