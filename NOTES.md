# Notes

## Open questions about the spec
- **What is an unseen number?** We took it to be one outside the training range. A binned field has a column for each side, and a scaled field carries on along the same line, without clipping.
- **Does zero have to differ from a number that falls in the same bin, or rounds alike?** We took the strict reading: no other number encodes as zero does. It costs each binned field one column.
- **Are a variant's rare cases pooled?** We said no, since the user lists the cases and each has fields of its own. Only categories and the members of sets are pooled.
- **Should a vector that a model made up, such as a cluster's center, decode?** Its scaled numbers do. An indicator that isn't 0 or 1 is refused, since rounding it would be a guess.

## Rules that must always hold
1. Every vector from one layout has the same length, and encoding never changes the layout.
2. Each position has a name of its own, and always means what that name says.
3. A category is pooled only when its training count is below the minimum that I chose.
4. Missing, unseen and zero values never encode alike.
5. Decoding never lies: an exact value is the one that I encoded, and a range or a set of candidates holds it.
6. A layout that I save and load again is the same layout.
7. A record or a vector that doesn't fit the layout is refused, with the field and the reason.
