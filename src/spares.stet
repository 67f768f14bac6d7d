// Finds the spares that could take a bundle's place.
import ./bundles { Bundle, Number }
import ./records { Records, Shelf }
import ./rules

// Returns every spare of the replaced bundle's panel that holds `needed` pieces and would get a
// go-ahead with the others. The smallest comes first, so that large spares are kept for large jobs.
pub fn find(records: Records, replaced: Bundle, others: [Bundle], needed: Size) -> List<Number> {
  require not others.is_empty()

  // A spare can be the right that a left is missing, but it can't mend any other fault.
  var unpaired = List<Bundle>()
  for other in others {
    fault = rules.fault_of(records.approvals, other, others) else continue
    if fault is not :unpaired { return [] }
    unpaired.push(other)
  }

  // The replaced bundle's own style or size may be what's wrong with it.
  shelf = Shelf { style: others[0].style, size: others[0].size, panel: replaced.panel }
  var found = List<(Size, Number)>()
  for spare in records.spares_on(shelf) {
    was_scanned =
      spare.number == replaced.number or others.any(other => other.number == spare.number)
    if was_scanned or spare.pieces < needed { continue }
    if rules.fault_of(records.approvals, spare, others) is not none { continue }
    if unpaired.all(other => rules.is_pair(other, spare)) {
      found.push((spare.pieces, spare.number))
    }
  }

  found.sorted().map(((_, number)) => number)
}
