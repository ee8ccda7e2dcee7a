// Says what it means for a decoded record to be true of the one that was encoded, and to have lost
// no more of it than the vector did. Only claims use this.
import ../categories
import ../codecs { Codec, Group }
import ../decoded { Decoded, DecodedRecord }
import ../floats { unsigned_zero }
import ../records { Record, Value }
import ../sets
import ../variants { Branch }

// There's an entry for each field and no other, and each is true of that field's value.
pub spec fn tells(group: Group, decoded: DecodedRecord, record: Record) -> Bool {
  decoded.values.size == group.slots.size and every slot in group.slots {
    decoded.values.get(slot.name) is some(entry)
      and tells_field(slot.codec, entry, record.values.get(slot.name))
  }
}

pub spec fn tells_field(codec: Codec, decoded: Decoded, value: Value?) -> Bool {
  if value is some(present) { tells_value(codec, decoded, present) } else { decoded is :missing }
}

pub spec fn tells_value(codec: Codec, decoded: Decoded, value: Value) -> Bool {
  match codec {
    :flag => value is :flag(is_on) and decoded is :exact(:flag(exact)) and exact == is_on
    :number(scaled) => value is :number(number) and scaled.tells(decoded, unsigned_zero(number))
    :binned(bins) => value is :number(number) and bins.tells(decoded, unsigned_zero(number))
    :category(names) => value is :category(name) and categories.tells(names, decoded, name)
    :set(names) => value is :set(members) and sets.tells(names, decoded, members)
    :variant(branches) =>
      value is :case(case, fields) and tells_case(branches, decoded, case, fields)
  }
}

pub spec fn tells_case(branches: [Branch], decoded: Decoded, case: Str, fields: Record) -> Bool {
  match decoded {
    :unseen => every branch in branches { branch.name != case }
    :case(name, decoded_fields) => name == case and any branch in branches {
      branch.name == case and tells(branch.group, decoded_fields, fields)
    }
    else => false
  }
}
