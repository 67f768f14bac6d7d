// Decides whether the bundles that a station scanned may be joined.
import ./bundles { Bundle, Number }
import ./promises { are_known_and_distinct, belong_together, bundles_of, is_garment }
import ./records { Records }
import ./rules { Fault }
import ./spares

pub const max_scanned = 64

// The numbers that a station sent, in any order.
pub type Scan = List<Number> where 2 <= it.size <= max_scanned

pub data Stop { offender: Number, fault: Fault, spares: List<Number> = [] }

data Suspect { stop: Stop, clashes: Size }

pub type Verdict = go(garments: Size) | stop(Stop)

pub type Offer = spares(List<Number>) | stop(Stop)

pub fn check(records: Records, scan: Scan) -> Verdict {
  claim (result is :go(_)) == belong_together(records, scan)

  // Whatever else the rules say, no two shades that weren't approved together get a go-ahead.
  claim if result is :go(_) {
    every a in scan, b in scan {
      records.approvals.allows(records.bundles[a].shade, records.bundles[b].shade)
    }
  }

  // No bundle runs out before that many garments are sewn, and one is used up by then.
  claim if result is :go(garments) {
    (every number in scan { 1 <= garments <= records.bundles[number].pieces })
      and any number in scan { garments == records.bundles[number].pieces }
  }

  proof promises.reordering_keeps_belonging(records, scan.sorted(), scan)
  scanned = look_up(records, scan.sorted()) catch stop { return :stop(stop) }
  if find_stop(records, scanned) is some(stop) { :stop(stop) } else { :go(garments_from(scanned)) }
}

// Finds spares for `needed` spoiled pieces of one of the scanned bundles. If the bundles don't
// belong together in the first place, the station is told that instead.
pub fn replace_spoiled(records: Records, scan: Scan, spoiled: Number, needed: Size) -> Offer {
  require scan.has(spoiled)

  scanned = look_up(records, scan.sorted()) catch stop { return :stop(stop) }
  if find_stop(records, scanned) is some(stop) { return :stop(stop) }
  bundle = records.bundles[spoiled]
  :spares(spares.find(records, bundle, without(scanned, spoiled), needed))
}

// A clash has two ends, so this blames a bundle that a spare can replace, if there is one. After
// that it's the one that disagrees with the most others, and then the one with the highest number.
fn find_stop(records: Records, scanned: [Bundle]) -> Stop? {
  claim (result is none) == is_garment(records.approvals, scanned)

  var suspects = List<Suspect>()
  for bundle in scanned {
    fault = rules.fault_of(records.approvals, bundle, scanned) else continue
    others = without(scanned, bundle.number)
    replacements = spares.find(records, bundle, others, garments_from(others))
    suspects.push(Suspect {
      stop: Stop { offender: bundle.number, fault, spares: replacements },
      clashes: rules.count_clashes(records.approvals, bundle, scanned),
    })
  }

  suspects.max_by(
    suspect => (not suspect.stop.spares.is_empty(), suspect.clashes, suspect.stop.offender)
  )?.stop
}

fn look_up(records: Records, numbers: [Number]) -> List<Bundle> fails Stop {
  claim succeeds == are_known_and_distinct(records, numbers)
  claim if succeeds { result == bundles_of(records, numbers) }

  var scanned = List<Bundle>()
  for at, number in numbers {
    // This isn't taken for a harmless repeat, since the operator may have meant another bundle.
    if numbers[..at].has(number) { fail Stop { offender: number, fault: :scanned_twice } }
    scanned.push(records.bundles.get(number) else fail Stop { offender: number, fault: :unknown })
  }

  scanned
}

fn without(bundles: [Bundle], number: Number) -> List<Bundle> {
  bundles.filter(bundle => bundle.number != number)
}

// Each garment takes one piece from every bundle.
fn garments_from(bundles: [Bundle]) -> Size {
  require not bundles.is_empty()

  claim every bundle in bundles { result <= bundle.pieces }
  claim any bundle in bundles { result == bundle.pieces }

  bundles.map(bundle => bundle.pieces).min() else panic("there's at least one bundle")
}

pub proof fn order_is_ignored(records: Records, a: Scan, b: Scan) {
  require is_permutation(a, b)

  claim if check(records, a) returns first {
    if check(records, b) returns second { first == second }
  }

  permutation_transitive(a.sorted(), a, b)
  permutation_transitive(a.sorted(), b, b.sorted())
  permutation_sorted(a.sorted(), b.sorted(), (x, y) => x < y)
}
