// Decides whether the bundles that a station scanned may be joined, and what to do if not.
import ./bundles { Bundle, Number }
import ./promises {
  are_known_and_distinct, belong_together, blame_rank, bundles_of, can_replace, comes_first,
  is_fairly_blamed, is_held, keeps_up, swapped,
}
import ./records { Records }
import ./rules { Fault }
import ./scans { Scan }
import ./spares

pub data Stop { offender: Number, fault: Fault, spares: List<Number> = [] }

pub type Verdict = go(garments: Size) | stop(Stop)

pub type Offer = spares(List<Number>) | stop(Stop)

pub fn check(records: Records, scan: Scan) -> Verdict {
  claim (result is :go(_)) == belong_together(records, scan.numbers)
  claim if result is :stop(stop) { is_right(records, scan, stop) }
  claim if result is :stop(stop) {
    comes_first(records, scan.numbers, stop.offender, stop.fault)
  }

  // Whatever else the rules say, no two shades that weren't approved together get a go-ahead.
  claim if result is :go(_) {
    every a in scan.numbers, b in scan.numbers {
      records.shade_rules.allows(records.bundles[a].shade, records.bundles[b].shade)
    }
  }

  // Nor does a shade that's on hold, and no other shade is said to be.
  claim if result is :go(_) {
    every number in scan.numbers { not is_held(records, number) }
  }

  claim if result is :stop(stop) and stop.fault is :on_hold { is_held(records, stop.offender) }

  // No bundle runs out before that many garments are sewn, and one is used up by then.
  claim if result is :go(garments) {
    (every number in scan.numbers { 1 <= garments <= records.bundles[number].pieces })
      and any number in scan.numbers { garments == records.bundles[number].pieces }
  }

  if find_stop(records, scan) is some(stop) { return :stop(stop) }
  :go(garments_from(look_up(records, scan)))
}

// Finds spares for `needed` spoiled pieces of one of the scanned bundles. If the bundles don't
// belong together in the first place, the station is told that instead.
pub fn replace_spoiled(records: Records, scan: Scan, spoiled: Number, needed: Size) -> Offer {
  proved require scan.numbers.has(spoiled)

  claim (result is :spares(_)) == belong_together(records, scan.numbers)
  claim if result is :spares(offered) { are_the_spares(records, scan, spoiled, needed, offered) }
  claim if result is :stop(stop) { is_right(records, scan, stop) }
  claim if result is :stop(stop) {
    comes_first(records, scan.numbers, stop.offender, stop.fault)
  }

  if find_stop(records, scan) is some(stop) { return :stop(stop) }
  :spares(spares_for(records, scan, spoiled, needed))
}

// ## What a station is promised

// These are all the spares that would pass in that bundle's place and hold enough, and no others.
spec fn are_the_spares(
  records: Records,
  scan: Scan,
  replaced: Number,
  needed: Int,
  offered: [Number],
) -> Bool {
  (every number in offered { records.bundles.has(number) })
    and promises.are_smallest_first(records, offered)
    and every number, spare in records.bundles {
      offered.has(number)
        == (can_replace(records, scan.numbers, replaced, spare) and spare.pieces >= needed)
    }
}

// The offender was scanned and has that fault. Unless a number was misread, its spares are those
// that would pass in its place and last as long as the other bundles.
spec fn is_right(records: Records, scan: Scan, stop: Stop) -> Bool {
  is_fairly_blamed(records, scan.numbers, stop.offender, stop.fault)
    and if stop.fault is :scanned_twice | :unknown {
      stop.spares.size == 0
    } else {
      (every number in stop.spares { records.bundles.has(number) })
        and promises.are_smallest_first(records, stop.spares)
        and every number, spare in records.bundles {
          stop.spares.has(number)
            == (can_replace(records, scan.numbers, stop.offender, spare)
              and keeps_up(records, scan.numbers, stop.offender, spare))
        }
    }
}

// A station that swaps in a spare that it was offered, and scans again in any order, may sew.
pub proof fn an_offered_spare_passes(records: Records, scan: Scan, spare: Number, rescan: Scan) {
  claim if check(records, scan) returns verdict {
    if verdict is :stop(stop)
        and stop.spares.has(spare)
        and is_permutation(rescan.numbers, swapped(scan.numbers, stop.offender, spare)) {
      if check(records, rescan) returns next { next is :go(_) }
    }
  }

  prove every offender: Number {
    if is_permutation(rescan.numbers, swapped(scan.numbers, offender, spare)) {
      belong_together(records, rescan.numbers)
        == belong_together(records, swapped(scan.numbers, offender, spare))
    }
  } by {
    promises.reordering_keeps_belonging(
      records,
      rescan.numbers,
      swapped(scan.numbers, offender, spare),
    )
  }
}

// ## Finding the offender

data Suspect { stop: Stop, clashes: Size }

fn Suspect.rank(self) -> (Bool, Int, Int) {
  (not @stop.spares.is_empty(), @clashes, @stop.offender)
}

// The suspect has its bundle's first fault, and its bundle's rank.
spec fn is_described(records: Records, scan: Scan, suspect: Suspect) -> Bool {
  records.bundles.get(suspect.stop.offender) is some(bundle)
    and promises.is_first_fault(
      records.shade_rules,
      bundle,
      bundles_of(records, scan.numbers),
      suspect.stop.fault,
    )
    and suspect.rank() == blame_rank(records, scan.numbers, bundle)
}

// A clash has two ends, so this blames a bundle that a spare can replace, if there is one. After
// that it's the one that disagrees with the most others, and then the one with the highest number.
fn find_stop(records: Records, scan: Scan) -> Stop? {
  claim (result is none) == belong_together(records, scan.numbers)
  claim if result is some(stop) { is_right(records, scan, stop) }
  claim if result is some(stop) {
    comes_first(records, scan.numbers, stop.offender, stop.fault)
  }

  if find_misread(records, scan) is some(stop) { return stop }

  scanned = look_up(records, scan)
  var suspects = List<Suspect>()
  for at, bundle in scanned {
    invariant every suspect in suspects { is_right(records, scan, suspect.stop) }
    invariant every suspect in suspects { is_described(records, scan, suspect) }
    invariant every earlier in scanned[..at] {
      promises.fits(records.shade_rules, earlier, scanned)
        or any suspect in suspects { suspect.stop.offender == earlier.number }
    }

    fault = rules.fault_of(records.shade_rules, bundle, scanned) else continue
    suspects.push(Suspect {
      stop: blame(records, scan, bundle.number, fault),
      clashes: rules.count_clashes(records.shade_rules, bundle, scanned),
    })
  }

  suspects.max_by(suspect => suspect.rank())?.stop
}

pub fn find_misread(records: Records, scan: Scan) -> Stop? {
  claim (result is none) == are_known_and_distinct(records, scan.numbers)
  claim if result is some(stop) { is_right(records, scan, stop) }
  claim if result is some(stop) {
    comes_first(records, scan.numbers, stop.offender, stop.fault)
  }

  for at, number in scan.numbers {
    // This isn't taken for a harmless repeat, since the operator may have meant another bundle.
    if scan.numbers[..at].has(number) { return Stop { offender: number, fault: :scanned_twice } }
    if not records.bundles.has(number) { return Stop { offender: number, fault: :unknown } }
  }

  none
}

fn blame(records: Records, scan: Scan, offender: Number, fault: Fault) -> Stop {
  proved require are_known_and_distinct(records, scan.numbers)
  proved require is_fairly_blamed(records, scan.numbers, offender, fault)
    and fault is not :scanned_twice | :unknown

  claim is_right(records, scan, result)
  claim result.offender == offender and result.fault == fault
  claim (result.spares.size > 0) == promises.has_a_spare(records, scan.numbers, offender)

  needed = garments_from(all_but(records, scan, offender))
  offered = spares_for(records, scan, offender, needed)
  prove if offered.size > 0 {
    records.bundles.get(offered[0]) is some(spare)
      and can_replace(records, scan.numbers, offender, spare)
      and keeps_up(records, scan.numbers, offender, spare)
  }

  Stop { offender, fault, spares: offered }
}

fn spares_for(records: Records, scan: Scan, replaced: Number, needed: Size) -> List<Number> {
  proved require are_known_and_distinct(records, scan.numbers) and scan.numbers.has(replaced)

  claim are_the_spares(records, scan, replaced, needed, result)

  others = all_but(records, scan, replaced)
  prove every _, spare in records.bundles {
    if spare.number != replaced {
      belong_together(records, swapped(scan.numbers, replaced, spare.number))
        == promises.is_completed_by(records.shade_rules, others, spare)
    }
  } by {
    if spare.number != replaced {
      promises.swapping_completes(records, scan.numbers, replaced, spare)
    }
  }

  spares.find(records, records.bundles[replaced], others, needed)
}

// ## The scanned bundles

pub fn look_up(records: Records, scan: Scan) -> List<Bundle> {
  proved require are_known_and_distinct(records, scan.numbers)

  claim result == bundles_of(records, scan.numbers)
  claim promises.are_in_number_order(result)

  scan.numbers.map(number => records.bundles[number])
}

fn all_but(records: Records, scan: Scan, left_out: Number) -> List<Bundle> {
  proved require are_known_and_distinct(records, scan.numbers)

  look_up(records, scan).filter(bundle => bundle.number != left_out)
}

// Each garment takes one piece from every bundle.
fn garments_from(bundles: [Bundle]) -> Size {
  require not bundles.is_empty()

  claim every bundle in bundles { result <= bundle.pieces }
  claim any bundle in bundles { result == bundle.pieces }

  bundles.map(bundle => bundle.pieces).min() else panic("there's at least one bundle")
}
