// What a vector says about many records, when it's read as the average of their vectors.
import ./columns { Meaning }
import ./vocabulary { Candidates }

// It has an entry for each described field, in the order of the description.
pub data Profile { fields: Map<Text, FieldProfile> }

// `missing` is the share of the records that leave the field out, and `present` is about the rest.
pub data FieldProfile { missing: F64, present: Summary }

pub type Summary =
  | nothing_to_read      // Fewer than one in a million of all the records have the field.
  | flag(F64)            // The share that's true.
  | mean(F64)            // A scaled number's mean, in its own units.
  | shares(List<Share>)  // A category's or a binned number's alternatives, in their columns' order.
  | set(SetSummary)
  | variant(VariantSummary)

// The meaning is `:category`, `:rare` or `:unseen` for a category, and `:zero` or `:bin` for a
// binned number. A field's shares add up to 1.
pub data Share { meaning: Meaning, share: F64 }

// `members` has the share of the sets that hold each common member. The counts are means, of the
// members that are in the `pool` and of those that training never saw.
pub data SetSummary {
  members: Map<Text, F64>,
  rare_count: F64,
  pool: Candidates,
  unseen_count: F64,
}

// The shares of the cases, and of the `unseen` ones that weren't described, add up to 1.
pub data VariantSummary { cases: Map<Text, CaseSummary>, unseen: F64 }

// `profile` is about just the records that have this case. It's none if there's nothing to read,
// because they're fewer than one in a million of all the records.
pub data CaseSummary { share: F64, profile: Profile? }
