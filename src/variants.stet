// A variant's columns: one for each case, one for unseen cases, and then each case's own fields.
// The fields of the cases that a value isn't are all zeros.
import ./averages { Weight, earliest_largest, shares_of }
import ./codecs { Group }
import ./columns { Column }
import ./decoded { Decoded }
import ./indicators { hot_position, is_blank, require_zeros }
import ./profiles { CaseSummary, Profile, VariantSummary }
import ./records { Record }
import ./specs/holding
import ./specs/soundness
import ./specs/truth
import ./specs/vectors

pub data Branch { name: Text, group: Group }

pub type Branches = List<Branch>
  where Set.of(it.map(branch => branch.name)).size == it.size, "can't have a case twice"

pub fn width(branches: [Branch]) -> i128 {
  branches.size + 1 + branches.sum(branch => i128(branch.group.width))
}

// Returns the position of the first column of this case's own fields.
fn fields_start(branches: [Branch], case: Size) -> Int {
  require case < branches.size

  branches.size + 1 + branches[..case].sum(earlier => earlier.group.width)
}

pub fn columns_of(branches: [Branch], path: [Text]) -> List<Column> {
  claim result.size == width(branches)

  branches.map(branch => Column { path, meaning: :case(branch.name) })
    + [Column { path, meaning: :unseen }]
    + branches.flat_map(branch => branch.group.columns(path + [branch.name]))
}

pub fn encode(branches: Branches, case: Str, fields: Record, edit cells: [F64]) {
  require cells.size == width(branches)

  claim succeeds == vectors.fits_case(branches, case, fields)
  claim if succeeds and is_blank(old cells) {
    vectors.is_encoded_case(branches, case, fields, cells)
  }

  chosen = branches.find_where(branch => branch.name == case) else branches.size
  cells[chosen] = 1.0
  if branches.get(chosen) is some(branch) {
    start = fields_start(branches, chosen)
    branch.group.encode(fields, edit cells[start..start + branch.group.width]) catch e {
      fail e.under(branch.name)
    }

    prove start == vectors.branch_start(branches, chosen)
    prove identical(
      vectors.branch_cells(branches, chosen, cells),
      cells[start..start + branch.group.width],
    )
    prove every at in 0..branches.size {
      if at != chosen and is_blank(old cells) {
        is_blank(vectors.branch_cells(branches, at, cells))
      }
    } by {
      if at < chosen { vectors.branches_follow(branches, at + 1, chosen) }
      if at > chosen { vectors.branches_follow(branches, chosen + 1, at) }
    }
  }
}

pub fn decode(branches: Branches, cells: [F64]) -> Decoded {
  require cells.size == width(branches)

  claim every case: Text {
    every fields: Record {
      if vectors.is_encoded_case(branches, case, fields, cells) {
        succeeds and truth.tells_case(branches, result, case, fields)
      }
    }
  }

  claim if (any at in 0..=branches.size { soundness.is_sound_case(branches, at, cells) }) {
    succeeds
  }

  chosen = hot_position(cells[..branches.size + 1])
  var decoded = Decoded.unseen, start = branches.size + 1
  for index, branch in branches {
    invariant start == vectors.branch_start(branches, index)
    invariant if chosen >= index {
      decoded is :unseen
    } else {
      decoded is :case(name, decoded_fields)
        and name == branches[chosen].name
        and every fields: Record {
          if vectors.is_encoded(
            branches[chosen].group,
            fields,
            vectors.branch_cells(branches, chosen, cells),
          ) {
            truth.tells(branches[chosen].group, decoded_fields, fields)
          }
        }
    }

    own_cells = cells[start..start + branch.group.width]
    prove identical(vectors.branch_cells(branches, index, cells), own_cells)
    if index == chosen {
      decoded =
        :case(branch.name, branch.group.decode(own_cells) catch e { fail e.under(branch.name) })
    } else {
      require_zeros(own_cells)
    }

    start += branch.group.width
  }

  decoded
}

pub fn profile(branches: Branches, cells: [F64], weight: Weight) -> VariantSummary {
  require cells.size == width(branches)

  shares = shares_of(cells[..branches.size + 1])
  var cases = Map<Text, CaseSummary>(), start = branches.size + 1
  for index, branch in branches {
    share = shares[index]
    own_cells = cells[start..start + branch.group.width]
    own_weight = weight.times(share)
    inside: Profile? = if own_weight.is_readable() {
      branch.group.profile(own_cells, own_weight) catch e { fail e.under(branch.name) }
    } else {
      none
    }

    cases[branch.name] = CaseSummary { share, profile: inside }
    start += branch.group.width
  }

  VariantSummary { cases, unseen: shares[branches.size] }
}

pub fn snap(branches: Branches, cells: [F64], weight: Weight, edit snapped: [F64]) {
  require cells.size == width(branches), snapped.size == cells.size

  claim if succeeds and is_blank(old snapped) {
    any at in 0..=branches.size { soundness.is_sound_case(branches, at, snapped) }
  }

  claim if succeeds and is_blank(old snapped) { holding.is_held_case(branches, snapped, snapped) }

  claim every at in 0..=branches.size {
    if weight.is_whole()
        and is_blank(old snapped)
        and soundness.is_sound_case(branches, at, cells) {
      succeeds and holding.is_held_case(branches, cells, snapped)
    }
  }

  shares = shares_of(cells[..branches.size + 1])
  chosen = earliest_largest(shares)
  prove every at in 0..=branches.size {
    if soundness.is_sound_case(branches, at, cells) { at == chosen and shares[chosen] == 1.0 }
  }

  proof if soundness.is_sound_case(branches, chosen, cells) {
    soundness.others_are_blank(branches, chosen, branches.size, cells)
  }

  snapped[chosen] = 1.0
  if branches.get(chosen) is some(branch) {
    start = fields_start(branches, chosen)
    end = start + branch.group.width
    prove identical(vectors.branch_cells(branches, chosen, cells), cells[start..end])
    branch.group.snap(
      cells[start..end],
      weight.times(shares[chosen]),
      edit snapped[start..end],
    ) catch e {
      fail e.under(branch.name)
    }

    prove start == vectors.branch_start(branches, chosen)
    prove identical(vectors.branch_cells(branches, chosen, snapped), snapped[start..end])
    prove every at in 0..branches.size {
      if at != chosen and is_blank(old snapped) {
        is_blank(vectors.branch_cells(branches, at, snapped))
      }
    } by {
      if at > chosen { vectors.branches_follow(branches, chosen + 1, at) }
    }
  }

  prove if is_blank(old snapped) { soundness.is_sound_case(branches, chosen, snapped) }
}
