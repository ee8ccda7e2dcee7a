// What a vector says about the record that it came from.
import ./intervals { Interval }
import ./records { Record, Value }
import ./vocabulary { Candidates }

// It has an entry for each described field, in the order of the description.
pub data DecodedRecord { values: Map<Text, Decoded> }

pub type Decoded =
  | exact(Value)
  | missing
  | within(Interval)
  | one_of(Candidates)  // A rare category, from a pool of two or more.
  | unseen              // A name that training never saw.

// Returns the record that was encoded, or none if anything about it was lost.
pub fn DecodedRecord.exact(self) -> Record? {
  var record = Record.new()
  for name, decoded in @values {
    match decoded {
      :exact(value) => record.values[name] = value
      :missing => {}
      :within(_) | :one_of(_) | :unseen => return none
    }
  }

  record
}
