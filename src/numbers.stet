// A number's one column, which holds it scaled.
import ./decoded { Decoded }
import ./errors { Error }
import ./intervals { Interval }
import ./records { Value }
import ./scales { Scale }

// A count of decimal places. The limit is that of `F64.round_to`.
pub type Places = Int where 0 <= it <= 15

pub data Number { scale: Scale, places: Places? }

// Decoding counts on the places, so a number that had more would come back as another one.
pub fn checked(value: Value, places: Places?) -> F64 {
  number = value.as_number()
  if places is some(most) and number.round_to(most) != number {
    fail Error { reason: :too_many_places }
  }

  number
}

pub fn Number.encode(self, value: Value) -> F64 { @scale.encode(checked(value, @places)) }

pub fn Number.decode(self, cell: F64) -> Decoded {
  sources = @scale.sources(cell)
  if @only_number_in(sources) is some(number) { :exact(:number(number)) } else { :within(sources) }
}

fn Number.only_number_in(self, interval: Interval) -> F64? {
  Interval { low: :closed(low), high: :closed(high) } = interval else return none
  places = @places else return if low == high { low } else { none }

  // If both ends round to the same number, so does everything between them.
  rounded = low.round_to(places)
  if rounded == high.round_to(places) and interval.has(rounded) { rounded } else { none }
}
