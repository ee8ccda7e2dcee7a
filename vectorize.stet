// Learns a frozen layout that turns mixed records into numeric vectors of one length, and back.

pub module

import json { Json }
import ./src/averages { Weight }
import ./src/bins
import ./src/codecs { Group }
import ./src/columns
import ./src/decoded
import ./src/errors
import ./src/fields
import ./src/intervals
import ./src/learning
import ./src/places
import ./src/profiles
import ./src/records
import ./src/scales
import ./src/vocabulary
import ./src/specs/distinctness
import ./src/specs/holding
import ./src/specs/layouts
import ./src/specs/soundness
import ./src/specs/truth
import ./src/specs/vectors

// Describing the fields.
pub type Field = fields.Field
pub type Kind = fields.Kind
pub type Case = fields.Case
pub type MinCount = vocabulary.MinCount
pub type Scaling = scales.Scaling
pub type Places = places.Places
pub type BinCount = bins.BinCount

// What's encoded.
pub type Record = records.Record
pub type Value = records.Value

// What a vector's positions mean.
pub type Column = columns.Column
pub type Meaning = columns.Meaning
pub type Scale = scales.Scale
pub type Range = scales.Range
pub type Candidates = vocabulary.Candidates

// What decoding gives back.
pub type DecodedRecord = decoded.DecodedRecord
pub type Decoded = decoded.Decoded
pub type PartialSet = decoded.PartialSet
pub type Interval = intervals.Interval
pub type Bound = intervals.Bound

// What a profile gives.
pub type Profile = profiles.Profile
pub type FieldProfile = profiles.FieldProfile
pub type Summary = profiles.Summary
pub type Share = profiles.Share
pub type SetSummary = profiles.SetSummary
pub type VariantSummary = profiles.VariantSummary
pub type CaseSummary = profiles.CaseSummary

// What's refused.
pub type Error = errors.Error
pub type Reason = errors.Reason

// A plain value, which can be copied, compared and saved as JSON. No method changes it.
pub type Layout { group: Group }

pub Layout is Equal
pub Layout is Json { is_saved = true }

// Chooses the columns for these fields. The order of the training records makes no difference.
pub fn Layout.learn(described: [Field], training: [Record]) -> Layout fails Error {
  claim if succeeds { layouts.is_group_for(result.group, described, training) }

  Layout { group: learning.learn(described, training) }
}

// The length of every vector.
pub fn Layout.width(self) -> Int { @group.width }

// Says what each position of a vector means.
pub fn Layout.columns(self) -> List<Column> {
  claim result.size == @width()

  @group.columns([])
}

// Gives each position a name of its own, such as "color=red" or "color:missing".
pub fn Layout.names(self) -> List<Text> {
  claim result.size == @width()

  @columns().map(column => column.name())
}

pub fn Layout.encode(self, record: Record) -> List<F64> fails Error {
  claim succeeds == vectors.fits(@group, record)
  claim if succeeds { result.size == @width() }
  claim if succeeds { vectors.is_encoded(@group, record, result) }

  var vector = List.filled(@width(), 0.0)
  @group.encode(record, edit vector)
  vector
}

// Gives each field's exact value where the vector settles it, and otherwise what it could have
// been. Refuses a vector of the wrong length, or with columns that no value encodes as, such as an
// indicator that isn't 0 or 1. So `snap` a model's vector first.
pub fn Layout.decode(self, vector: [F64]) -> DecodedRecord fails Error {
  claim if vector.size != @width() { fails }
  claim every record: Record {
    if vectors.is_encoded(@group, record, vector) {
      succeeds and truth.tells(@group, result, record)
    }
  }

  claim if soundness.is_sound(@group, vector) { succeeds }

  @refuse_wrong_length(vector)
  @group.decode(vector)
}

// Reads a model's vector as the average of many records' vectors, and estimates their shares and
// means. A missing value, or a record of another case, doesn't count as a zero.
pub fn Layout.profile(self, vector: [F64]) -> Profile fails Error {
  claim if vector.size != @width() or vector.any(cell => not cell.is_finite()) { fails }

  @refuse_unreadable(vector)
  @group.profile(vector, Weight.whole())
}

// Estimates the vector of one typical record from a model's vector, by following its profile.
pub fn Layout.snap(self, vector: [F64]) -> List<F64> fails Error {
  claim if vector.size != @width() or vector.any(cell => not cell.is_finite()) { fails }
  claim if succeeds { soundness.is_sound(@group, result) }
  claim if succeeds { holding.is_held(@group, result, result) }
  claim if soundness.is_sound(@group, vector) {
    succeeds and holding.is_held(@group, vector, result)
  }

  prove if soundness.is_sound(@group, vector) {
    every cell in vector { cell.is_finite() }
  } by {
    soundness.fields_are_finite(@group, @group.slots.size, vector)
  }

  @refuse_unreadable(vector)
  var snapped = List.filled(@width(), 0.0)
  @group.snap(vector, Weight.whole(), edit snapped)
  snapped
}

fn Layout.refuse_wrong_length(self, vector: [F64]) {
  if vector.size != @width() { fail Error { reason: :wrong_length(@width(), vector.size) } }
}

// This looks at every cell, since a NaN shows that the model went wrong even where it isn't read.
fn Layout.refuse_unreadable(self, vector: [F64]) {
  @refuse_wrong_length(vector)
  if vector.find_where(cell => not cell.is_finite()) is some(at) {
    fail Error { reason: :not_finite, path: @columns()[at].path }
  }
}

// Two records get different vectors if any field, at any depth, is missing, unseen or zero in one
// of them and isn't that in the other.
pub proof fn missing_unseen_and_zero_never_encode_alike(
  layout: Layout,
  first: Record,
  second: Record,
) {
  require layout.encode(first) succeeds, layout.encode(second) succeeds
  require layout.encode(first) == layout.encode(second)

  claim distinctness.agree(layout.group, first, second)

  distinctness.alike_records_agree(
    layout.group,
    first,
    second,
    layout.encode(first),
    layout.encode(second),
  )
}

// A record's vector always decodes, and what it gives is true of every field, at any depth.
pub proof fn decoding_never_lies(layout: Layout, record: Record) {
  require layout.encode(record) succeeds

  claim truth.tells(layout.group, layout.decode(layout.encode(record)), record)
}

// Whatever a model puts out, decoding accepts what it snaps to.
pub proof fn a_snapped_vector_decodes(layout: Layout, vector: [F64]) {
  require layout.snap(vector) succeeds

  claim layout.decode(layout.snap(vector)) succeeds
}

pub proof fn a_snapped_vector_snaps_to_itself(layout: Layout, vector: [F64]) {
  require layout.snap(vector) succeeds

  claim layout.snap(layout.snap(vector)) == layout.snap(vector)

  once = layout.snap(vector)
  holding.fields_agree(layout.group, layout.group.slots.size, once, layout.snap(once), once)
}

// A record's own vector snaps to itself, except that a cell which took a step outside a clipped
// range goes back to that end's.
pub proof fn snapping_only_holds_a_records_clipped_cells(layout: Layout, record: Record) {
  require layout.encode(record) succeeds

  claim holding.is_held(layout.group, layout.encode(record), layout.snap(layout.encode(record)))

  soundness.records_are_sound(layout.group, record, layout.encode(record))
}
