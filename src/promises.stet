// The terms in which claims say what a station is promised: when bundles belong together, which
// fault is reported, what a spare or a plan has to be, and what a change to the records has to
// keep. Lemmas about them come last. They follow README.md and NOTES.md, and only claims and proofs
// use them. They're kept apart from the code that they check, so that one slip can't change both.
import ./bundles { Bundle, Number }
import ./plans { Swap }
import ./records { Records }
import ./rules { Clash, Fault }
import ./shades { ShadeRules }

// ## Belonging together

pub spec fn are_left_and_right(a: Bundle, b: Bundle) -> Bool {
  a.panel == b.panel
    and ((a.side == :left and b.side == :right) or (a.side == :right and b.side == :left))
}

pub spec fn agree(shade_rules: ShadeRules, a: Bundle, b: Bundle) -> Bool {
  a.style == b.style
    and a.size == b.size
    and (a.panel != b.panel or are_left_and_right(a, b))
    and (a.layers is none or b.layers is none or a.layers == b.layers)
    and shade_rules.allows(a.shade, b.shade)
}

pub spec fn agrees_with_all(shade_rules: ShadeRules, bundle: Bundle, garment: [Bundle]) -> Bool {
  every other in garment {
    other.number == bundle.number or agree(shade_rules, bundle, other)
  }
}

pub spec fn has_its_pair(bundle: Bundle, garment: [Bundle]) -> Bool {
  bundle.side is none or any other in garment { are_left_and_right(bundle, other) }
}

pub spec fn is_usable(shade_rules: ShadeRules, bundle: Bundle) -> Bool {
  bundle.pieces > 0 and not shade_rules.is_on_hold(bundle.shade)
}

pub spec fn fits(shade_rules: ShadeRules, bundle: Bundle, garment: [Bundle]) -> Bool {
  is_usable(shade_rules, bundle)
    and agrees_with_all(shade_rules, bundle, garment)
    and has_its_pair(bundle, garment)
}

pub spec fn is_garment(shade_rules: ShadeRules, bundles: [Bundle]) -> Bool {
  every bundle in bundles { fits(shade_rules, bundle, bundles) }
}

pub spec fn are_known_and_distinct(records: Records, numbers: [Number]) -> Bool {
  (every number in numbers { records.bundles.has(number) }) and every i in 0..numbers.size {
    every j in 0..i { numbers[i] != numbers[j] }
  }
}

pub spec fn bundles_of(records: Records, numbers: [Number]) -> [Bundle] {
  claim every bundle in result {
    any number in numbers { records.bundles.get(number) == bundle }
  }

  claim every number in numbers {
    if records.bundles.get(number) is some(bundle) { result.has(bundle) }
  }

  numbers.filter_map(number => records.bundles.get(number))
}

pub spec fn belong_together(records: Records, numbers: [Number]) -> Bool {
  are_known_and_distinct(records, numbers)
    and is_garment(records.shade_rules, bundles_of(records, numbers))
}

// ## Faults

pub spec fn is_held(records: Records, number: Number) -> Bool {
  records.bundles.get(number) is some(bundle) and records.shade_rules.is_on_hold(bundle.shade)
}

pub spec fn disagree_on(shade_rules: ShadeRules, kind: Clash, a: Bundle, b: Bundle) -> Bool {
  match kind {
    :style => a.style != b.style
    :size => a.size != b.size
    :same_piece => a.panel == b.panel and not are_left_and_right(a, b)
    :layers => a.layers is not none and b.layers is not none and a.layers != b.layers
    :shade => not shade_rules.allows(a.shade, b.shade)
  }
}

pub spec fn has_fault(
  shade_rules: ShadeRules,
  bundle: Bundle,
  garment: [Bundle],
  fault: Fault,
) -> Bool {
  match fault {
    :scanned_twice | :unknown => false
    :on_hold => shade_rules.is_on_hold(bundle.shade)
    :clash(kind, number) => number != bundle.number and any other in garment {
      other.number == number and disagree_on(shade_rules, kind, bundle, other)
    }
    :empty => bundle.pieces == 0
    :unpaired => not has_its_pair(bundle, garment)
  }
}

pub spec fn is_fairly_blamed(
  records: Records,
  scan: [Number],
  offender: Number,
  fault: Fault,
) -> Bool {
  scan.has(offender) and match fault {
    :scanned_twice => scan.count_of(offender) >= 2
    :unknown => not records.bundles.has(offender)
    else => records.bundles.get(offender) is some(bundle)
      and has_fault(records.shade_rules, bundle, bundles_of(records, scan), fault)
  }
}

// ## Which fault is reported

spec fn place_in_order(kind: Clash) -> Int {
  match kind {
    :style => 1
    :size => 2
    :same_piece => 3
    :layers => 4
    :shade => 5
  }
}

pub spec fn agree_before(shade_rules: ShadeRules, kind: Clash, a: Bundle, b: Bundle) -> Bool {
  every earlier: Clash {
    if place_in_order(earlier) < place_in_order(kind) {
      not disagree_on(shade_rules, earlier, a, b)
    }
  }
}

// Whether the bundle has no fault that should be reported ahead of this one.
pub spec fn is_first_fault(
  shade_rules: ShadeRules,
  bundle: Bundle,
  garment: [Bundle],
  fault: Fault,
) -> Bool {
  if shade_rules.is_on_hold(bundle.shade) { return fault is :on_hold }
  match fault {
    :scanned_twice | :unknown | :on_hold => false
    :clash(kind, number) => every other in garment {
      if other.number == number {
        agree_before(shade_rules, kind, bundle, other)
      } else {
        other.number > number or other.number == bundle.number or agree(shade_rules, bundle, other)
      }
    }
    :empty => agrees_with_all(shade_rules, bundle, garment)
    :unpaired => agrees_with_all(shade_rules, bundle, garment) and bundle.pieces > 0
  }
}

pub spec fn clash_count(shade_rules: ShadeRules, bundle: Bundle, garment: [Bundle]) -> Int {
  garment.count(other => other.number != bundle.number and not agree(shade_rules, bundle, other))
}

pub spec fn has_a_spare(records: Records, scan: [Number], replaced: Number) -> Bool {
  any _, spare in records.bundles {
    can_replace(records, scan, replaced, spare) and keeps_up(records, scan, replaced, spare)
  }
}

// The blame goes to the faulty bundle for which this is highest, comparing from the left.
pub spec fn blame_rank(records: Records, scan: [Number], bundle: Bundle) -> (Bool, Int, Int) {
  (
    has_a_spare(records, scan, bundle.number),
    clash_count(records.shade_rules, bundle, bundles_of(records, scan)),
    bundle.number,
  )
}

// Whether no other bundle, and no other fault of this one, should be reported first.
pub spec fn comes_first(records: Records, scan: [Number], offender: Number, fault: Fault) -> Bool {
  scanned = bundles_of(records, scan)
  if fault is :scanned_twice | :unknown {
    (fault is :unknown or records.bundles.has(offender)) and every number in scan {
      if number < offender { records.bundles.has(number) and scan.count_of(number) == 1 }
    }
  } else {
    are_known_and_distinct(records, scan)
      and records.bundles.get(offender) is some(bundle)
      and is_first_fault(records.shade_rules, bundle, scanned, fault)
      and every other in scanned {
        fits(records.shade_rules, other, scanned)
          or blame_rank(records, scan, other) <= blame_rank(records, scan, bundle)
      }
  }
}

pub spec fn are_in_number_order(bundles: [Bundle]) -> Bool {
  every i in 0..bundles.size {
    every j in 0..i { bundles[j].number < bundles[i].number }
  }
}

// ## Spares

pub spec fn is_completed_by(shade_rules: ShadeRules, others: [Bundle], spare: Bundle) -> Bool {
  (every other in others { other.number != spare.number })
    and is_garment(shade_rules, others + [spare])
}

pub spec fn swapped(scan: [Number], replaced: Number, spare: Number) -> [Number] {
  scan.map(number => if number == replaced { spare } else { number })
}

// Whether this is a spare of the right panel, and a scan with it swapped in would pass.
pub spec fn can_replace(records: Records, scan: [Number], replaced: Number, spare: Bundle) -> Bool {
  spare.is_spare
    and spare.number != replaced
    and records.bundles.get(replaced) is some(original)
    and spare.panel == original.panel
    and belong_together(records, swapped(scan, replaced, spare.number))
}

// Whether the spare would last at least until one of the other bundles runs out.
pub spec fn keeps_up(records: Records, scan: [Number], replaced: Number, spare: Bundle) -> Bool {
  any other in bundles_of(records, scan) {
    other.number != replaced and other.pieces <= spare.pieces
  }
}

pub spec fn are_distinct(bundles: [Bundle]) -> Bool {
  every i in 0..bundles.size {
    every j in 0..i { bundles[j].number != bundles[i].number }
  }
}

// Those with equally many pieces go by number, and none comes twice.
pub spec fn are_smallest_first(records: Records, offered: [Number]) -> Bool {
  every i in 0..offered.size {
    every j in 0..i {
      records.bundles.get(offered[j]) is some(a)
        and records.bundles.get(offered[i]) is some(b)
        and (a.pieces, a.number) < (b.pieces, b.number)
    }
  }
}

// ## Plans

pub spec fn is_pulled(swaps: [Swap], number: Number) -> Bool {
  any swap in swaps { swap.pulled == number }
}

pub spec fn in_place_of(swaps: [Swap], number: Number) -> Number {
  if swaps.first_where(swap => swap.pulled == number) is some(swap) { swap.spare } else { number }
}

pub spec fn after_swaps(scan: [Number], swaps: [Swap]) -> [Number] {
  scan.map(number => in_place_of(swaps, number))
}

// Whether it's a spare of the right panel from outside the scan, which would last at least until a
// bundle that stays runs out.
pub spec fn has_a_fit_spare(records: Records, scan: [Number], swaps: [Swap], swap: Swap) -> Bool {
  records.bundles.get(swap.pulled) is some(pulled)
    and records.bundles.get(swap.spare) is some(spare)
    and spare.is_spare
    and spare.panel == pulled.panel
    and not scan.has(swap.spare)
    and any number in scan {
      not is_pulled(swaps, number)
        and records.bundles.get(number) is some(kept)
        and kept.pieces <= spare.pieces
    }
}

// No two swaps can share a spare, since the new scan would then have it twice.
pub spec fn is_plan(records: Records, scan: [Number], sewn_in: [Number], swaps: [Swap]) -> Bool {
  1 <= swaps.size <= 4
    and swaps.all_distinct(swap => swap.pulled)
    and belong_together(records, after_swaps(scan, swaps))
    and every swap in swaps {
      scan.has(swap.pulled)
        and not sewn_in.has(swap.pulled)
        and has_a_fit_spare(records, scan, swaps, swap)
    }
}

// Whether the smallest of these bundles holds just that many pieces.
pub spec fn make_exactly(records: Records, numbers: [Number], garments: Int) -> Bool {
  (every number in numbers {
    records.bundles.get(number) is some(b) and garments <= b.pieces
  })
    and any number in numbers {
      records.bundles.get(number) is some(b) and garments == b.pieces
    }
}

// ## Changes to the records

pub spec fn is_same_cut(a: Bundle, b: Bundle) -> Bool {
  a.style == b.style
    and a.size == b.size
    and a.panel == b.panel
    and a.side == b.side
    and a.layers == b.layers
    and a.shade == b.shade
}

// Every two of the scan's shades are approved, and none is on hold.
pub spec fn are_approved_and_not_held(
  shade_rules: ShadeRules,
  records: Records,
  scan: [Number],
) -> Bool {
  every x in scan, y in scan {
    records.bundles.get(x) is some(a)
      and records.bundles.get(y) is some(b)
      and shade_rules.allows(a.shade, b.shade)
      and not shade_rules.is_on_hold(a.shade)
  }
}

// ## Lemmas

pub spec fn is_within(some_bundles: [Bundle], all_bundles: [Bundle]) -> Bool {
  every bundle in some_bundles { all_bundles.has(bundle) }
}

pub proof fn only_members_matter(shade_rules: ShadeRules, a: [Bundle], b: [Bundle]) {
  require is_within(a, b), is_within(b, a)

  claim is_garment(shade_rules, a) == is_garment(shade_rules, b)
}

pub proof fn reordering_keeps_belonging(records: Records, a: [Number], b: [Number]) {
  claim if is_permutation(a, b) { belong_together(records, a) == belong_together(records, b) }

  if not is_permutation(a, b) { return }
  only_members_matter(records.shade_rules, bundles_of(records, a), bundles_of(records, b))
}

pub proof fn swapping_completes(records: Records, scan: [Number], replaced: Number, spare: Bundle) {
  require are_known_and_distinct(records, scan), scan.has(replaced)
  require records.bundles.get(spare.number) == spare, spare.number != replaced

  spec others = bundles_of(records, scan).filter(bundle => bundle.number != replaced)
  spec rescan = swapped(scan, replaced, spare.number)

  claim belong_together(records, rescan) == is_completed_by(records.shade_rules, others, spare)

  // The new scan repeats a number only if the spare was already one of the others.
  prove are_known_and_distinct(records, rescan) == not scan.has(spare.number)
  prove scan.has(spare.number) == any other in others { other.number == spare.number }
  only_members_matter(records.shade_rules, bundles_of(records, rescan), others + [spare])
}

pub proof fn belonging_needs(records: Records, scan: [Number]) {
  require belong_together(records, scan)

  claim every number in scan {
    records.bundles.get(number) is some(bundle) and bundle.pieces > 0
  }

  claim are_approved_and_not_held(records.shade_rules, records, scan)
}

pub proof fn belonging_carries_over(before: Records, after: Records, scan: [Number]) {
  require belong_together(before, scan), are_approved_and_not_held(after.shade_rules, before, scan)
  require every number in scan {
    after.bundles.get(number) is some(bundle)
      and bundle.pieces > 0
      and is_same_cut(bundle, before.bundles[number])
  }

  claim belong_together(after, scan)

  spec garment = bundles_of(after, scan)
  prove every bundle in garment {
    scan.has(bundle.number)
      and after.bundles.get(bundle.number) == bundle
      and bundles_of(before, scan).has(before.bundles[bundle.number])
  }

  prove every a in garment, b in garment {
    a.number == b.number
      or agree(before.shade_rules, before.bundles[a.number], before.bundles[b.number])
  }

  prove every bundle in garment { agrees_with_all(after.shade_rules, bundle, garment) }

  prove every bundle in garment {
    has_its_pair(before.bundles[bundle.number], bundles_of(before, scan))
  }

  prove every bundle in garment { has_its_pair(bundle, garment) }
}
