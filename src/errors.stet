// Why a description, a record or a vector was refused.
import ./columns

// `path` leads to the field that's at fault. `record` is the index of a training record.
pub data Error { reason: Reason, path: List<Text> = [], record: Int? = none }

pub type Reason = duplicate_name | unknown_field | missing

pub fn Error.under(self, name: Str) -> Error { Error { ..self, path: [copy name] + @path } }

pub fn Error.in_record(self, index: Int) -> Error { Error { ..self, record: index } }

pub Error is Shown {
  fn text(self) -> Text {
    record = if @record is some(index) { "training record {index}: " } else { "" }
    "{record}{columns.path_name(@path)} {@reason.complaint()}"
  }
}

fn Reason.complaint(self) -> Text {
  match self {
    :duplicate_name => "is described twice"
    :unknown_field => "isn't one of the described fields"
    :missing => "is missing, and isn't optional"
  }
}
