// A number's one column, which holds it scaled.
import ./decoded { Decoded }
import ./errors { Error }
import ./intervals { Interval }
import ./records { Value }
import ./scales { Scale }

// A count of decimal places. The limit is that of `F64.round_to`.
pub type Places = Int where 0 <= it <= 15

pub data Number { scale: Scale, places: Places? }

// Decoding counts on the places, so a number that had more would come back as another one.
pub fn checked(value: Value, places: Places?) -> F64 {
  number = value.as_number()
  if places is some(most) and number.round_to(most) != number {
    fail Error { reason: :too_many_places }
  }

  number
}

pub fn Number.encode(self, value: Value) -> F64 { @scale.encode(checked(value, @places)) }

pub fn Number.decode(self, cell: F64) -> Decoded {
  claim every number: F64 {
    if @accepts(number) and @scale.apply(number) == cell { succeeds and @tells(result, number) }
  }

  sources = @scale.sources(cell)
  if @only_number_in(sources) is some(number) { :exact(:number(number)) } else { :within(sources) }
}

pub spec fn Number.accepts(self, number: F64) -> Bool {
  number.is_finite()
    and @scale.apply(number).is_finite()
    and (if @places is some(most) { number.round_to(most) == number } else { true })
}

// What's decoded is true of the number, and says all that its cell does. Zero comes back exactly.
pub spec fn Number.tells(self, decoded: Decoded, number: F64) -> Bool {
  match decoded {
    :exact(:number(exact)) => exact == number
      or (number != 0.0 and @places is some(most) and not rounding_keeps_order(most))
    :within(interval) => number != 0.0
      and interval.has(number)
      and @has_several_in(interval)
      and every other: F64 {
        if interval.has(other) { @scale.apply(other) == @scale.apply(number) }
      }
    else => false
  }
}

spec fn Number.has_several_in(self, interval: Interval) -> Bool {
  any first: F64 {
    any second: F64 {
      first < second
        and interval.has(first)
        and interval.has(second)
        and @accepts(first)
        and @accepts(second)
    }
  }
}

// This is only tested, since the prover can't follow `round_to`.
spec fn rounding_keeps_order(places: Places) -> Bool {
  every smaller: F64 {
    every larger: F64 {
      if smaller <= larger { smaller.round_to(places) <= larger.round_to(places) }
    }
  }
}

fn Number.only_number_in(self, interval: Interval) -> F64? {
  claim if interval == Interval { low: :closed(0.0), high: :closed(0.0) } { result == 0.0 }
  claim if result is some(only) {
    every number: F64 {
      if interval.has(number) and @accepts(number) {
        only == number or (@places is some(most) and not rounding_keeps_order(most))
      }
    }
  }

  Interval { low: :closed(low), high: :closed(high) } = interval else return none
  places = @places else return if low == high { low } else { none }

  // If both ends round to the same number, so does everything between them.
  rounded = low.round_to(places)
  if rounded == high.round_to(places) and interval.has(rounded) { rounded } else { none }
}
