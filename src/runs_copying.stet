// Copies lanes from one run to another, whole and to the last bit.
part of runs

// The two runs have the very same charge and results in this lane.
pub spec fn Run.is_copy_of(self, other: Run, k: Lane32) -> Bool {
  is_copied(@charge, other.charge, k)
    and is_copied(@at_first_cut, other.at_first_cut, k)
    and is_copied(@at_second_cut, other.at_second_cut, k)
    and is_copied(@at_end, other.at_end, k)
    and are_copied(@kept_by_foreshots, other.kept_by_foreshots, k)
    and are_copied(@kept_by_heart, other.kept_by_heart, k)
    and are_copied(@kept_by_feints, other.kept_by_feints, k)
}

spec fn is_copied(a: Liquids, b: Liquids, k: Lane32) -> Bool {
  identical(a.alcohol[k], b.alcohol[k]) and identical(a.water[k], b.water[k])
}

spec fn are_copied(a: [F64Row], b: [F64Row], k: Lane32) -> Bool {
  a.size == b.size and every c in 0..a.size { identical(a[c][k], b[c][k]) }
}

// This lane passed its check, and came whole from the same lane of one of the `boiled` runs.
pub spec fn Run.is_real(self, boiled: [Run], k: Lane32) -> Bool {
  opaque
  @only_falls(k) and any real in boiled { @is_copy_of(real, k) }
}

proof fn a_copy_is_real(run: Run, other: Run, boiled: [Run], k: Lane32) {
  about run.is_copy_of(other, k), other.is_real(boiled, k)
  claim if run.is_copy_of(other, k) and other.is_real(boiled, k) { run.is_real(boiled, k) }
}

fn Run.copy_lanes(edit self, from: Run, copied: u64) {
  proved require @has_compounds(@kept_by_heart.size) and from.has_compounds(@kept_by_heart.size)
  claim @has_compounds(from.kept_by_heart.size)
  claim every k in 0..lanes {
    if has_bit(copied, k) { @is_copy_of(from, k) } else { @is_copy_of(old self, k) }
  }

  var left = copied
  while left != 0 {
    invariant every k in 0..lanes {
      if has_bit(left, k) { has_bit(copied, k) }
    }

    invariant every k in 0..lanes {
      if has_bit(copied, k) and not has_bit(left, k) {
        @is_copy_of(from, k)
      } else {
        @is_copy_of(old self, k)
      }
    }

    @copy_lane(from, masks.first_set_bit(left))
    left = masks.clear_first_set_bit(left)
  }
}

fn Run.copy_lane(edit self, from: Run, lane: Lane32) {
  proved require @has_compounds(@kept_by_heart.size) and from.has_compounds(@kept_by_heart.size)
  claim @is_copy_of(from, lane)
  claim every k in 0..lanes { k == lane or @is_copy_of(old self, k) }

  copy_liquids(edit @charge, from.charge, lane)
  copy_liquids(edit @at_first_cut, from.at_first_cut, lane)
  copy_liquids(edit @at_second_cut, from.at_second_cut, lane)
  copy_liquids(edit @at_end, from.at_end, lane)
  copy_shares(edit @kept_by_foreshots, from.kept_by_foreshots, lane)
  copy_shares(edit @kept_by_heart, from.kept_by_heart, lane)
  copy_shares(edit @kept_by_feints, from.kept_by_feints, lane)
}

fn copy_liquids(edit to: Liquids, from: Liquids, lane: Lane32) {
  to.alcohol[lane] = from.alcohol[lane]
  to.water[lane] = from.water[lane]
}

inline fn copy_shares(edit to: [F64Row], from: [F64Row], lane: Lane32) {
  proved require to.size == from.size
  claim are_copied(to, from, lane)
  claim every k in 0..lanes { k == lane or are_copied(to, old to, k) }

  for c in 0..to.size { to[c][lane] = from[c][lane] }
}
