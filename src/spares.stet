// Finds the spares that could take a bundle's place.
import ./bundles { Bundle, Number }
import ./promises { agrees_with_all, has_its_pair, is_completed_by, is_usable }
import ./records { Records, Shelf }
import ./rules
import ./shades { ShadeRules }

// Returns every spare of the replaced bundle's panel that holds `needed` pieces and would get a
// go-ahead with the others. The smallest comes first, so that large spares are kept for large jobs.
pub fn find(records: Records, replaced: Bundle, others: [Bundle], needed: Size) -> List<Number> {
  require not others.is_empty()

  claim promises.are_smallest_first(records, result)
  claim every number in result {
    records.bundles.get(number) is some(spare)
      and would_do(records.shade_rules, spare, replaced, others, needed)
  }

  claim every number, spare in records.bundles {
    if would_do(records.shade_rules, spare, replaced, others, needed) { result.has(number) }
  }

  unpaired = unpaired_among(records.shade_rules, others) else return []

  // The replaced bundle's own style or size may be what's wrong with it.
  shelf = Shelf { style: others[0].style, size: others[0].size, panel: replaced.panel }
  found = records.spares_on(shelf).filter(
    spare => spare.pieces >= needed
      and spare.number != replaced.number
      and completes(records.shade_rules, spare, others, unpaired)
  )

  found.sorted_by(spare => (spare.pieces, spare.number)).map(spare => spare.number)
}

pub spec fn would_do(
  shade_rules: ShadeRules,
  spare: Bundle,
  replaced: Bundle,
  others: [Bundle],
  needed: Int,
) -> Bool {
  spare.is_spare
    and spare.panel == replaced.panel
    and spare.pieces >= needed
    and spare.number != replaced.number
    and is_completed_by(shade_rules, others, spare)
}

spec fn lack_only_pairs(shade_rules: ShadeRules, others: [Bundle]) -> Bool {
  every other in others {
    is_usable(shade_rules, other) and agrees_with_all(shade_rules, other, others)
  }
}

spec fn lists_unpaired(unpaired: [Bundle], others: [Bundle]) -> Bool {
  (every bundle in unpaired { others.has(bundle) and not has_its_pair(bundle, others) })
    and every other in others { has_its_pair(other, others) or unpaired.has(other) }
}

// A spare can be the right that a left is missing. This returns none if there's any other fault,
// since no spare could mend it.
fn unpaired_among(shade_rules: ShadeRules, others: [Bundle]) -> List<Bundle>? {
  claim (result is not none) == lack_only_pairs(shade_rules, others)
  claim if result is some(unpaired) { lists_unpaired(unpaired, others) }

  var unpaired = List<Bundle>()
  for other in others {
    fault = rules.fault_of(shade_rules, other, others) else continue
    if fault is not :unpaired { return none }
    unpaired.push(other)
  }

  unpaired
}

// Compares only the pairs that include the spare, as the rest are the same for every spare.
fn completes(shade_rules: ShadeRules, spare: Bundle, others: [Bundle], unpaired: [Bundle]) -> Bool {
  claim if lack_only_pairs(shade_rules, others) and lists_unpaired(unpaired, others) {
    result == is_completed_by(shade_rules, others, spare)
  }

  others.all(other => other.number != spare.number)
    and rules.fault_of(shade_rules, spare, others) is none
    and unpaired.all(other => rules.is_pair(other, spare))
}
