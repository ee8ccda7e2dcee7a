// A number's one column, which holds it scaled.
import ./decoded { Decoded }
import ./errors { Error }
import ./intervals { Interval }
import ./places { Places, has_places, round_up }
import ./records { Value }
import ./scales { Scale }

pub data Number { scale: Scale, places: Places? }

// Decoding counts on the places, so a number that had more would come back as another one.
pub fn checked(value: Value, places: Places?) -> F64 {
  number = value.as_number()
  if places is some(most) and round_up(number, most) != number {
    fail Error { reason: :too_many_places }
  }

  number
}

pub fn Number.encode(self, value: Value) -> F64 { @scale.encode(checked(value, @places)) }

pub fn Number.decode(self, cell: F64) -> Decoded {
  claim every number: F64 {
    if @accepts(number) and @scale.apply(number) == cell { succeeds and @tells(result, number) }
  }

  sources = @scale.sources(cell)
  if @only_number_in(sources) is some(number) { :exact(:number(number)) } else { :within(sources) }
}

pub spec fn Number.accepts(self, number: F64) -> Bool {
  number.is_finite()
    and @scale.apply(number).is_finite()
    and (if @places is some(most) { has_places(number, most) } else { true })
}

// What's decoded is true of the number, and says all that its cell does. Zero comes back exactly.
pub spec fn Number.tells(self, decoded: Decoded, number: F64) -> Bool {
  match decoded {
    :exact(:number(exact)) => exact == number
    :within(interval) => number != 0.0
      and interval.has(number)
      and @has_several_in(interval)
      and every other: F64 {
        if interval.has(other) { @scale.apply(other) == @scale.apply(number) }
      }
    else => false
  }
}

spec fn Number.has_several_in(self, interval: Interval) -> Bool {
  any first: F64 {
    any second: F64 {
      first < second
        and interval.has(first)
        and interval.has(second)
        and @accepts(first)
        and @accepts(second)
    }
  }
}

fn Number.only_number_in(self, interval: Interval) -> F64? {
  (least, greatest) = interval.ends()
  first = @first_from(least)
  second = @first_from(first.nextafter(F64.infinity()))
  if first <= greatest < second { first } else { none }
}

// Returns the smallest number that isn't below this one, and keeps to the places if there are any.
fn Number.first_from(self, number: F64) -> F64 {
  if @places is some(most) { round_up(number, most) } else { number }
}
