// Why a description, a record or a vector was refused.
import ./columns

// `path` leads to the field that's at fault. `record` is the index of a training record.
pub data Error { reason: Reason, path: List<Text> = [], record: Int? = none }

pub type Reason =
  | duplicate_name
  | unknown_field
  | unknown_case
  | missing
  | wrong_kind
  | not_finite
  | too_many_places
  | too_large  // Scaling the number would overflow a float, or a mean or a count is out of range.
  | wrong_length(expected: Int, found: Int)
  | malformed  // No value encodes as a field's columns do in this vector.

internal fn Error.under(self, name: Str) -> Error { Error { ..self, path: [copy name] + @path } }

internal fn Error.in_record(self, index: Int) -> Error { Error { ..self, record: index } }

pub Error is Shown {
  fn text(self) -> Text {
    record = if @record is some(index) { "training record {index}: " } else { "" }
    subject = if @path.is_empty() { "the vector" } else { columns.path_name(@path) }
    "{record}{subject} {@reason.complaint()}"
  }
}

fn Reason.complaint(self) -> Text {
  match self {
    :duplicate_name => "is described twice"
    :unknown_field => "isn't one of the described fields"
    :unknown_case => "isn't one of the described cases"
    :missing => "is missing, and isn't optional"
    :wrong_kind => "has another kind of value than was described"
    :not_finite => "isn't a finite number"
    :too_many_places => "has more decimal places than were described"
    :too_large => "is too large to scale"
    :wrong_length(expected, found) => "has a length of {found}, and the layout's is {expected}"
    :malformed => "has columns that no value encodes as"
  }
}
