// Makes mistakes in drawn records and descriptions.
import random { Rng }
import vectorize { Case, Field, Record }

const odd_numbers: List<F64> = [F64.nan(), F64.infinity(), -F64.infinity(), 0.12345, 1.7e308]

// Changes one field, at any depth. The record often stops fitting, but needn't.
pub fn spoil(edit rng: Rng, edit record: Record) {
  names = record.values.keys()
  if names.is_empty() or rng.below(10) == 0 {
    record.values["stray"] = :flag(true)
    return
  }

  name = names[rng.below(names.size)]
  match copy record.values[name] {
    :case(case, fields) if rng.below(4) > 0 => {
      var inner = copy fields
      spoil(edit rng, edit inner)
      record.values[name] = :case(case, inner)
    }
    :number(_) if rng.below(4) > 0 => {
      record.values[name] = :number(odd_numbers[rng.below(odd_numbers.size)])
    }
    else => match rng.below(7) {
      0 => record.values[name] = :flag(false)
      1 => record.values[name] = :number(1.0)
      2 => record.values[name] = :category("a")
      3 => record.values[name] = :set(Set.of(["a"]))
      4 => record.values[name] = :case("stray", Record.new().number("stray", F64.nan()))
      else => _ = record.values.swap_remove(name)
    }
  }
}

// Describes one field or case twice, at any depth, and returns its path.
pub fn repeat_a_name(edit rng: Rng, edit fields: List<Field>) -> List<Text> {
  at = rng.below(fields.size)
  name = copy fields[at].name
  if edit fields[at].kind is :variant(cases) and rng.below(4) > 0 {
    chosen = rng.below(cases.size)
    case = copy cases[chosen].name
    if not cases[chosen].fields.is_empty() and rng.below(4) > 0 {
      return [name, case] + repeat_a_name(edit rng, edit cases[chosen].fields)
    }

    cases.push(Case { name: case })
    return [name, case]
  }

  fields.push(Field.flag(name))
  [name]
}
