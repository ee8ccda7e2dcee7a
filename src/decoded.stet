// What a vector says about the record that it came from.
import ./intervals { Interval }
import ./records { Record, Value }
import ./vocabulary { Candidates }

// It has an entry for each described field, in the order of the description.
pub data DecodedRecord { values: Map<Text, Decoded> }

pub type Decoded =
  | exact(Value)
  | missing
  | within(Interval)
  | one_of(Candidates)  // A rare category, from a pool of two or more.
  | unseen              // A category that training never saw, or a case that wasn't described.
  | partial_set(PartialSet)
  | case(Text, DecodedRecord)

// A set that has the `known` members, `rare_count` of the `candidates`, and `unseen_count` members
// that training never saw.
pub data PartialSet { known: Set<Text>, rare_count: Int, candidates: Candidates, unseen_count: Int }

// Returns the record that was encoded, or none if anything about it was lost.
pub fn DecodedRecord.exact(self) -> Record? {
  var record = Record.new()
  for name, decoded in @values {
    match decoded {
      :exact(value) => record.values[name] = value
      :missing => {}
      :case(case, fields) => record.values[name] = :case(case, try fields.exact())
      :within(_) | :one_of(_) | :unseen | :partial_set(_) => return none
    }
  }

  record
}
