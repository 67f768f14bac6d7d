// A hold that matches no bundle is no mistake. But it stops nothing, so it may be misspelled.
import ./entries { Hold }
import ./records { Records }

const max_holds_logged = 20

pub fn find(holds: [Hold], records: Records) -> List<Hold> {
  claim every hold: Hold {
    result.has(hold)
      == (holds.has(hold) and every _, bundle in records.bundles { bundle.shade != hold.shade })
  }

  if holds.is_empty() { return [] }
  var unseen = Set.of(holds.map(hold => hold.shade))
  for _, bundle in records.bundles {
    invariant every hold in holds {
      unseen.has(hold.shade)
        == every number, other in records.bundles { _rest.has(number) or other.shade != hold.shade }
    }

    _ = unseen.swap_remove(bundle.shade)
  }

  holds.filter(hold => unseen.has(hold.shade))
}

pub fn log(holds: [Hold]) {
  for hold in holds.first_items(max_holds_logged) {
    Log.line("shades.csv: line {hold.line}: the hold on {hold.typed} matches no bundle")
  }

  unlogged = holds.size - max_holds_logged
  if unlogged > 0 {
    Log.line("shades.csv: holds that match no bundle: {unlogged} more")
  }
}
