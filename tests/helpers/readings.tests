// Lines up the numbers in a profile with the layout's columns.
import vectorize { Column, Layout, Meaning, Profile, Summary }

// Lists each number in a profile with the column that it's about, in the profile's order. A mean's
// column is given as a flag's, since a profile doesn't carry the scale.
fn entries(profile: Profile, above: [Text]) -> List<(Column, F64)> {
  var all = List<(Column, F64)>()
  for name, field in profile.fields {
    path = above + [name]
    all.append(
      own_entries(field.present).map(((meaning, number)) => (Column { path, meaning }, number))
    )
    if field.present is :variant(variant) {
      for case, summary in variant.cases {
        if summary.profile is some(inside) { all.append(entries(inside, path + [case])) }
      }
    }

    all.push((Column { path, meaning: :missing }, field.missing))
  }

  all
}

fn own_entries(summary: Summary) -> List<(Meaning, F64)> {
  match summary {
    :nothing_to_read => []
    :flag(number) | :mean(number) => [(:flag, number)]
    :shares(shares) => shares.map(each => (each.meaning, each.share))
    :set(set) => set.members.map((name, share) => (Meaning.member(name), share))
      + [(Meaning.rare_count(set.pool), set.rare_count), (Meaning.unseen_count, set.unseen_count)]
    :variant(variant) => variant.cases.map((name, case) => (Meaning.case(name), case.share))
      + [(Meaning.unseen, variant.unseen)]
  }
}

// Returns what the profile says of each column, or none where it has nothing to read. It has to say
// so in the columns' order, and only give 0 for what has no column.
pub fn readings(layout: Layout, vector: [F64]) -> List<F64?> {
  columns = layout.columns().map(column => {
    if column.meaning is :scaled(_) { Column { ..column, meaning: :flag } } else { column }
  })

  var found = List<F64?>()
  for (column, number) in entries(layout.profile(vector), []) {
    if columns.find(column) is some(at) {
      expect at >= found.size
      found.grow_to(at, none)
      found.push(number)
    } else {
      expect number == 0.0 and column.meaning is :missing | :rare_count(_)
    }
  }

  found.grow_to(columns.size, none)
  found
}
