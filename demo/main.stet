// Learns a layout from a few homes, and then encodes and decodes one that's unlike any of them.
import json
import vectorize { Case, Decoded, Field, Layout, Record }

type Heating = gas(kilowatts: F64) | stove | heat_pump

data Home { rent: F64, age: F64?, district: Text, features: List<Text>, heating: Heating }

fn describe_fields() -> List<Field> {
  [
    Field.number("rent", places: 2),
    Field.binned("age", bins: 2).optional(),
    Field.category("district", min_count: 2),
    Field.set("features", min_count: 2),
    Field.variant("heating", [
      Case { name: "gas", fields: [Field.number("kilowatts", :min_max, places: 0)] },
      Case { name: "stove" },
      Case { name: "heat_pump" },
    ]),
  ]
}

fn Home.record(self) -> Record {
  record = Record.new()
    .number("rent", @rent)
    .number("age", @age)
    .category("district", @district)
    .set("features", @features)
  match @heating {
    :gas(kilowatts) => record.variant("heating", "gas", Record.new().number("kilowatts", kilowatts))
    :stove => record.variant("heating", "stove")
    :heat_pump => record.variant("heating", "heat_pump")
  }
}

fn known_homes() -> List<Home> {
  [
    Home { rent: 900.0, age: 12.0, district: "harbor", features: ["lift"], heating: :gas(18.0) },
    Home {
      rent: 1250.5,
      age: 3.0,
      district: "harbor",
      features: ["lift", "pool"],
      heating: :gas(30.0),
    },
    Home { rent: 640.0, age: none, district: "hill", features: [], heating: :stove },
    Home { rent: 780.0, age: 85.0, district: "mill", features: ["yard"], heating: :stove },
    Home { rent: 1100.0, age: 40.0, district: "harbor", features: ["lift"], heating: :heat_pump },
  ]
}

fn in_words(decoded: Decoded) -> Text {
  match decoded {
    :exact(:flag(is_on)) => "{is_on}"
    :exact(:number(number)) => "{number}"
    :exact(:category(name) | :case(name, _)) => name
    :exact(:set(members)) => "{members.keys()}"
    :missing => "missing"
    :unseen => "something that training never saw"
    :within(interval) => "somewhere in {interval}"
    :one_of(candidates) => "one of {candidates.keys()}"
    :partial_set(set) => {
      "{set.known.keys()}, {set.rare_count} of {set.candidates.keys()} and {set.unseen_count} unseen"
    }
    :case(name, fields) => {
      ([name] + fields.values.map((field, value) => "{field} {in_words(value)}")).join(", ")
    }
  }
}

fn main() {
  learned = Layout.learn(describe_fields(), known_homes().map(home => home.record()))

  // A real program would keep this text in a file, beside the model that it trains.
  saved = json.encode_deep(learned)
  layout = json.decode<Layout>(saved)

  home = Home {
    rent: 999.99,
    age: 20.0,
    district: "mill",
    features: ["lift", "yard", "sauna"],
    heating: :gas(24.0),
  }

  vector = layout.encode(home.record())
  for position, name in layout.names() {
    Console.print("{vector[position].to_fixed(2).pad_start(5)}  {name}")
  }

  Console.print("")
  for field, decoded in layout.decode(vector).values {
    Console.print("{field}: {in_words(decoded)}")
  }
}
