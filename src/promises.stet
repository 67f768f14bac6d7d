// What it means for bundles to belong together, in the words of NOTES.md. Only claims use these.
// They're kept apart from rules.stet on purpose, so that one slip can't change both.
import ./bundles { Bundle, Number }
import ./records { Records }
import ./shades { Approvals }

pub spec fn are_left_and_right(a: Bundle, b: Bundle) -> Bool {
  a.panel == b.panel
    and ((a.side == :left and b.side == :right) or (a.side == :right and b.side == :left))
}

pub spec fn agree(approvals: Approvals, a: Bundle, b: Bundle) -> Bool {
  a.style == b.style
    and a.size == b.size
    and (a.panel != b.panel or are_left_and_right(a, b))
    and (a.layers is none or b.layers is none or a.layers == b.layers)
    and approvals.allows(a.shade, b.shade)
}

pub spec fn agrees_with_all(approvals: Approvals, bundle: Bundle, garment: [Bundle]) -> Bool {
  every other in garment {
    other.number == bundle.number or agree(approvals, bundle, other)
  }
}

pub spec fn has_its_pair(bundle: Bundle, garment: [Bundle]) -> Bool {
  bundle.side is none or any other in garment { are_left_and_right(bundle, other) }
}

pub spec fn fits(approvals: Approvals, bundle: Bundle, garment: [Bundle]) -> Bool {
  bundle.pieces > 0
    and agrees_with_all(approvals, bundle, garment)
    and has_its_pair(bundle, garment)
}

pub spec fn is_garment(approvals: Approvals, bundles: [Bundle]) -> Bool {
  every bundle in bundles { fits(approvals, bundle, bundles) }
}

pub spec fn are_known_and_distinct(records: Records, numbers: [Number]) -> Bool {
  (every number in numbers { records.bundles.has(number) }) and every i in 0..numbers.size {
    every j in 0..i { numbers[i] != numbers[j] }
  }
}

pub spec fn bundles_of(records: Records, numbers: [Number]) -> [Bundle] {
  claim every bundle in result {
    any number in numbers { records.bundles.get(number) == bundle }
  }

  claim every number in numbers {
    if records.bundles.get(number) is some(bundle) { result.has(bundle) }
  }

  numbers.filter_map(number => records.bundles.get(number))
}

pub spec fn belong_together(records: Records, numbers: [Number]) -> Bool {
  are_known_and_distinct(records, numbers)
    and is_garment(records.approvals, bundles_of(records, numbers))
}

pub spec fn is_within(some_bundles: [Bundle], all_bundles: [Bundle]) -> Bool {
  every bundle in some_bundles { all_bundles.has(bundle) }
}

pub proof fn only_members_matter(approvals: Approvals, a: [Bundle], b: [Bundle]) {
  require is_within(a, b), is_within(b, a)

  claim is_garment(approvals, a) == is_garment(approvals, b)
}

pub proof fn reordering_keeps_belonging(records: Records, a: [Number], b: [Number]) {
  require is_permutation(a, b)

  claim belong_together(records, a) == belong_together(records, b)

  permutation_has_same_items(a, b)
  permutation_distinct(a, b, number => number)
  only_members_matter(records.approvals, bundles_of(records, a), bundles_of(records, b))
}
