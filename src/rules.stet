// What may be wrong with a bundle, given the others that it's to be joined to.
import ./bundles { Bundle, Number }
import ./promises { agree, agrees_with_all, are_left_and_right, fits, is_usable }
import ./shades { ShadeRules }

// The ways that two bundles can disagree.
pub type Clash = style | size | same_piece | layers | shade

pub type Fault =
  | scanned_twice
  | unknown
  | on_hold
  | clash(kind: Clash, other: Number)
  | empty
  | unpaired

pub fn clash_between(shade_rules: ShadeRules, a: Bundle, b: Bundle) -> Clash? {
  claim (result is none) == agree(shade_rules, a, b)
  claim if result is some(kind) { promises.disagree_on(shade_rules, kind, a, b) }
  claim if result is some(kind) { promises.agree_before(shade_rules, kind, a, b) }

  if a.style != b.style { return :style }
  if a.size != b.size { return :size }
  if a.panel == b.panel and not is_pair(a, b) { return :same_piece }
  if a.layers is some(ours) and b.layers is some(theirs) and ours != theirs { return :layers }
  if not shade_rules.allows(a.shade, b.shade) { return :shade }
  none
}

// Whether these are the left and the right of one panel.
pub fn is_pair(a: Bundle, b: Bundle) -> Bool {
  claim result == are_left_and_right(a, b)

  a.panel == b.panel and a.side is not none and b.side is not none and a.side != b.side
}

fn clashes_with(shade_rules: ShadeRules, bundle: Bundle, other: Bundle) -> Bool {
  other.number != bundle.number and clash_between(shade_rules, bundle, other) is not none
}

// `garment` may include the bundle itself, here and in `fault_of`.
pub fn count_clashes(shade_rules: ShadeRules, bundle: Bundle, garment: [Bundle]) -> Size {
  claim result == promises.clash_count(shade_rules, bundle, garment)

  garment.count(other => clashes_with(shade_rules, bundle, other))
}

// A hold is reported first. A clash is next, since a left often lacks its right only because it's
// the wrong bundle.
pub fn fault_of(shade_rules: ShadeRules, bundle: Bundle, garment: [Bundle]) -> Fault? {
  claim (result is none) == fits(shade_rules, bundle, garment)
  claim if result is some(fault) { promises.has_fault(shade_rules, bundle, garment, fault) }
  claim (result is none or result is :unpaired)
    == (is_usable(shade_rules, bundle) and agrees_with_all(shade_rules, bundle, garment))
  claim if result is some(fault) and promises.are_in_number_order(garment) {
    promises.is_first_fault(shade_rules, bundle, garment, fault)
  }

  if shade_rules.is_on_hold(bundle.shade) { return :on_hold }
  for other in garment {
    if other.number != bundle.number and clash_between(shade_rules, bundle, other) is some(kind) {
      return :clash(kind, other.number)
    }
  }

  if bundle.pieces == 0 { return :empty }
  if bundle.side is not none and not garment.any(other => is_pair(bundle, other)) {
    return :unpaired
  }

  none
}
