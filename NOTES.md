# Notes

## Open questions about the spec
- **Should a long run of ties at the top leave its bins to the other numbers?** Today only a run at the bottom does. With 1 to 20 and four hundred 21s, asking for anything from 3 to 20 bins gives 2, so 1 and 20 encode alike. The same numbers negated get all the bins. Capped scores and percentages look like this. The alternative is to give each long run one bin first, and share out the rest, which would change the columns of layouts that are learned again.

## Rules that must always hold
1. Every vector from one layout has the same length, and encoding never changes the layout.
2. Each position has a name of its own, whatever my fields, cases and categories are called, and always means what that name says.
3. A category is pooled only when its training count is below the minimum that I chose.
4. Missing, unseen and zero values never encode alike.
5. Decoding never lies: an exact value is the one that I encoded, and a range or a set of candidates holds it.
6. A layout that I save and load again is the same layout. One that an earlier version learned and saved loads, encodes and decodes as it did.
7. A record or a vector that doesn't fit the layout is refused, with the field and the reason.

## Other rules that a user would notice
- Columns follow the order of the described fields and cases. Within a field, names are in byte order, and are compared exactly, with no trimming or folding of case.
- In a column's name, anything but ASCII letters, digits, `_` and `-` is quoted as in JSON.
- An unseen number is one outside the training range. A binned field has a column for each side of its nonzero training numbers. A scaled field carries on along its line and gets no further column, so a number just past the range can share a cell with one inside.
- No other number encodes as zero does, even one that falls in the same bin or rounds alike.
- A variant's cases are never pooled. Only categories and the members of sets are.
- `decode` refuses an indicator that isn't 0 or 1, even in a vector that a model made up, such as a cluster's center.
- A standard scale uses the population's deviation. Missing values don't count toward a scale or a bin, and zeros don't count toward a bin.
- If a scaled field's training numbers are all equal, they are shifted to 0 and not stretched.
- A field may have no training values. Then every name is unseen, numbers are unscaled, and all nonzero numbers share one bin.
- Bins are filled from the smallest number up. Each aims for an equal share of what's left, rounded up, and ends at the nearest place that doesn't part equal numbers, or the later of two. With bins to spare, each number gets its own.
- Ties can leave a field with fewer bins than were asked for. A bin includes its start, and the last one includes its end too.
- -0.0 is zero. A number that would round to zero's cell is moved by one step of an F64, so narrowing a vector to F32 can merge them again. That step can also put a `:min_max` training number just above 1.
- A number keeps to its `places` if a decimal with that many would be read as it. So 0.1 + 0.2 is refused for 2 places, until it's rounded.
- A number is refused if scaling it overflows a float, and so is training whose spread does, or that has a number whose distance from the center does.
- A scaled cell that no number has decodes as the gap between the two nearest numbers. One beyond every number's is refused, and so is a bin that no number falls in.
- A case that wasn't described is refused in training. In a later record it's unseen, and its fields are dropped unread.
- An input with several faults is refused for one of them. Training that's too spread out names its field and no record.
- The fields of the cases that a value isn't are all 0, even their `:missing` columns.
- A layout that was edited by hand loads unless it contradicts itself, even if `learn` could never give it. A binned field with just one edge is refused, since that marks off no bin.
- A layout holds the rare names, so a saved one shows them.
- A layout with 64 or more levels of variants inside variants is too deep for JSON, and saving it fails.
