# Notes

## Open questions about the spec
None.

## Rules that must always hold
1. Every vector from one layout has the same length. No call changes a layout, or what it answers later.
2. Each position has a name of its own, whatever my fields, cases and categories are called, and always means what that name says.
3. A category is pooled only when its training count is below the minimum that I chose.
4. Missing, unseen and zero values never encode alike, and no other number encodes as zero does. One *step*, to the next F64, is enough to keep them apart. A number that would round to zero's cell takes that step away from it. A zero outside a clipped range takes it outward from the nearer end's cell, and if zero is an end, the numbers past it do.
5. Decoding never lies: an exact value is the one that I encoded, and a range or a set of candidates holds it. A record's vector always decodes, and in a scaled field with places, no other cell does.
6. A layout that I save and load again is the same layout. One that an earlier version saved loads, keeps its scales and encodes as it did. It's decoded, profiled and snapped by today's rules.
7. A record or a vector that doesn't fit the layout is refused, with the field and the reason.
8. Ties never cost me a bin while some bin still holds two different training numbers.
9. A snapped vector is always one that some record encodes as, so it decodes. It snaps to itself, and its clipped cells are never outside those of the range's ends. A record's own vector snaps to itself, exactly, except that a cell which is a step outside a clipped range snaps to that end's.
10. The profile of the average of records' vectors gives those records' shares and means, within floating-point error and the cutoff of one in a million of all the records. It gives no value for a field that none of them has, even if their average was stored in 32 bits. A missing value, or a record of another case, never counts as a zero. A clipped number counts as the end that it was clipped to.
11. In a clipped field that has a range, a number inside the range gets the same cell as it would without clipping. However far out any other is, its cell is between those of the range's ends, to within floating-point error.

## Other rules that a user would notice

### Columns and refusals
- Columns follow the order of the described fields and cases. Within a field, names are in byte order, and are compared exactly, with no trimming or folding of case.
- In a column's name, anything but ASCII letters, digits, `_` and `-` is quoted as in JSON.
- A variant's cases are never pooled, and one that wasn't described is refused in training. The fields of the cases that a value isn't are all 0, even their `:missing` columns.
- A field may have no training values. Then every name is unseen, numbers are unscaled, and all nonzero numbers share one bin.
- An input with several faults is refused for one of them. Of a vector's NaNs and infinities, `profile` and `snap` name the first. Training that's too spread out names its field and no record.
- A layout that was edited by hand can load even if `learn` could never give it. A clipped range that's backward or isn't finite is refused.

### Numbers
- -0.0 is zero. Missing values don't count toward a scale or a bin, and zeros don't count toward a bin.
- A standard scale uses the population's deviation. The step of rule 4 can put a `:min_max` training number just above 1.
- For `:standard` and `:min_max`, training numbers count as equal if the smallest and largest differ by less than 1, and by no more than one part in 10^12 of the larger in size. The smallest is then shifted to 0, and nothing is stretched. A clipped field still has the range from the smallest to the largest.
- A number keeps to its `places` if a decimal with that many would be read as it. So 0.1 + 0.2 is refused for 2 places, until it's rounded, even where it would be clipped.
- A number that isn't clipped is refused if scaling it overflows a float. Clipped or not, so is training whose spread does, or that has a number whose distance from the center does.
- The cell of a clipped range's end decodes as a range that holds all the accepted numbers that have it, with no bound on that side.
- `decode` refuses a scaled cell that's beyond every number's, and a bin that no number falls in.

### Bins
- Each bin starts at its smallest training number. A bin includes its start, and the last one includes its end too.
- Among the bins that hold several different numbers, the fullest has as few training values as any choice of that many bins allows. That count is the *limit*.
- With no ties, the bins' counts differ by one at most, and the fuller ones come first.
- If the only tied number is the smallest or the largest, and its count is above an equal share (all the values, divided by the bins asked for), it gets a bin of its own. The others are binned as they would be alone, with one bin fewer.
- Where all this leaves a choice, each bin in turn, from the smallest number up, ends as near as it can to an equal share of what's left of its stretch. The share is rounded up, and of two places that are as near, the later wins.
- A *stretch* ends wherever two neighboring numbers together have more values than the limit. It gets the bins that it needs to keep to the limit. Each spare bin goes to the stretch whose bins are fullest on average, of those that can use one, or to the later of two.

### Profiles and snapping
- A share is kept between 0 and 1, a count at 0 or above, and a rare count at no more than the pool's size. Among alternatives, a negative cell counts as 0 and the shares are scaled to add up to 1. If no cell is above 0, the largest gets it all, or the earliest of equals.
- The cutoff of one in a million goes by the product of the shares that lead to a field or a case.
- In a profile, a required field's missing share is 0, and a set with no pool has a rare count of 0. A bin that no number falls in has its share like any other, but `snap` passes it over.
- `snap` takes the earliest of equal shares and the smaller of two cells that are as near, and half of a count goes down. It compares the shares as the profile gives them, so cells that round to one share are equals.
- `snap` refuses a scaled number just where its mean is too large for a float and the field has no clipped range. A mean that fits, but that `encode` would refuse as too large to scale, gets the nearest cell like any other. If a hand-edited field accepts no number at all, it's refused as too large.
- `snap` refuses an unseen count just where `decode` does, when an Int can't hold it. So a count such as 10^18 snaps and decodes, and is taken as some record's under rule 9, though no Set could hold so many.
- A mean or a count is only refused where the call reads it, so `snap` can accept a vector that `profile` refuses.
