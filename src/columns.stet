// What each position of a vector means, and what it's called.
import json
import ./intervals { Interval }
import ./scales { Scale }
import ./vocabulary { Candidates }

// `path` leads to the field that the column belongs to, as in [variant, case, field]. A column
// that's inside a case is 0 in the records that don't have that case.
pub data Column { path: List<Text>, meaning: Meaning }

// A column is 1 if what its meaning says is so, and otherwise 0, except where noted.
pub type Meaning =
  | missing
  | flag
  | scaled(Scale)  // The column holds the number itself, scaled.
  | zero
  | bin(Interval)  // The number is in this interval, and isn't zero.
  | category(Text)
  | case(Text)
  | rare(Candidates)  // The category is one of these.
  | unseen
  | member(Text)
  | rare_count(Candidates)  // The column counts the set's members that are among these.
  | unseen_count            // The column counts the set's members that training never saw.

// No two columns of a layout have the same name.
pub fn Column.name(self) -> Text {
  path_name(@path) + match @meaning {
    :missing => ":missing"
    :flag | :scaled(_) => ""
    :zero => "=0"
    :bin(interval) => if interval.has(0.0) { " in {interval} except 0" } else { " in {interval}" }
    :category(name) | :case(name) => "={quoted(name)}"
    :rare(_) => ":rare"
    :unseen => ":unseen"
    :member(name) => " has {quoted(name)}"
    :rare_count(_) => ":rare_count"
    :unseen_count => ":unseen_count"
  }
}

pub fn path_name(path: [Text]) -> Text { path.map(name => quoted(name)).join(".") }

// Anything but a plain word is quoted, so that data can't pass for a name's own punctuation.
fn quoted(name: Str) -> Text {
  is_word = not name.is_empty()
    and name.bytes.all(byte => byte.is_letter() or byte.is_digit() or byte is '_' | '-')
  if is_word { name } else { json.quote(name) }
}
