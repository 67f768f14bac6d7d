// What the server goes by while a records file is broken. Nothing new is taken from the files, but
// whatever they've withdrawn is dropped, so a mistake in one row can't keep an old approval alive.
// A new hold counts as a withdrawal, and lifting one counts as something new.
import ./bundles { Bundle, Name, Number }
import ./promises { are_approved_and_not_held, belong_together, can_replace, is_same_cut }
import ./records { Records }
import ./shades { ShadeRules }

// The rows that can still be read.
pub data Listing {
  shade_rules: ShadeRules,
  bundles: Map<Number, Bundle> = Map(),
  disputed: Set<Number> = Set(),       // Each of these has two rows that differ.
  may_get_more_bundles: Bool = false,  // bundles.csv is still being written.
}

// Returns as much of the records as the listing still bears out.
pub fn apply(records: Records, listing: Listing) -> Records {
  claim every x: Name, y: Name {
    result.shade_rules.allows(x, y)
      == (records.shade_rules.allows(x, y) and listing.shade_rules.allows(x, y))
  }

  claim every x: Name {
    result.shade_rules.is_on_hold(x)
      == (records.shade_rules.is_on_hold(x) or listing.shade_rules.is_on_hold(x))
  }

  claim every number: Number {
    result.bundles.get(number)
      == if records.bundles.get(number) is some(bundle) {
        what_remains(bundle, listing)
      } else {
        none
      }
  }

  claim never panics

  var kept = Records.new(records.shade_rules.tightened_by(listing.shade_rules))
  for _, bundle in records.bundles {
    if what_remains(bundle, listing) is some(remainder) { _ = kept.add(remainder) }
  }

  kept
}

// Counts fall all day, so a new count doesn't put a bundle out of use as another change does.
fn what_remains(bundle: Bundle, listing: Listing) -> Bundle? {
  if listing.disputed.has(bundle.number) { return none }

  // A lost row counts as a deleted one, unless it may yet come or the whole line would stop.
  row = listing.bundles.get(bundle.number)
    else return if listing.may_get_more_bundles or listing.bundles.is_empty() {
      bundle
    } else {
      none
    }

  if Bundle { ..row, pieces: bundle.pieces, is_spare: bundle.is_spare } != bundle { return none }
  Bundle {
    ..bundle,
    pieces: min(bundle.pieces, row.pieces),
    is_spare: bundle.is_spare and row.is_spare,
  }
}

// ## What a station is promised

// The only two cases in which a bundle stays without a readable row.
spec fn keeps_unlisted_bundles(listing: Listing) -> Bool {
  listing.bundles.size == 0 or listing.may_get_more_bundles
}

// No bundle is new, and none is different, larger or more of a spare than its row now says.
pub proof fn no_row_is_overruled(records: Records, listing: Listing, number: Number) {
  claim if apply(records, listing) returns kept and kept.bundles.get(number) is some(bundle) {
    records.bundles.has(number)
      and not listing.disputed.has(number)
      and if listing.bundles.get(number) is some(row) {
        is_same_cut(bundle, row)
          and bundle.pieces <= row.pieces
          and (row.is_spare or not bundle.is_spare)
      } else {
        keeps_unlisted_bundles(listing)
      }
  }
}

// A bundle that the cutting room pulled is in no go-ahead, and isn't a spare for anything.
pub proof fn a_pulled_bundle_is_never_sewn(
  records: Records,
  listing: Listing,
  pulled: Bundle,
  scan: [Number],
  replaced: Number,
) {
  require not listing.bundles.has(pulled.number), not listing.may_get_more_bundles
  require any number: Number { listing.bundles.has(number) }

  claim if apply(records, listing) returns kept {
    (if scan.has(pulled.number) { not belong_together(kept, scan) })
      and (if scan.has(replaced) { not can_replace(kept, scan, replaced, pulled) })
  }
}

// A broken file can't make a spare of a bundle that's meant for a garment, or raise a count. Nor
// can it take anything from a bundle whose row is as it was.
pub proof fn stock_is_only_withdrawn(records: Records, listing: Listing, number: Number) {
  claim if apply(records, listing) returns kept and kept.bundles.get(number) is some(bundle) {
    records.bundles.get(number) is some(before)
      and is_same_cut(bundle, before)
      and bundle.pieces <= before.pieces
      and (before.is_spare or not bundle.is_spare)
  }

  claim if listing.bundles.get(number) == records.bundles.get(number)
      and not listing.disputed.has(number) {
    if apply(records, listing) returns kept {
      kept.bundles.get(number) == records.bundles.get(number)
    }
  }
}

// A scan that passes now passed before the file broke, and its shades are all still approved, with
// none on hold.
pub proof fn no_go_ahead_is_gained(records: Records, listing: Listing, scan: [Number]) {
  claim if apply(records, listing) returns kept and belong_together(kept, scan) {
    belong_together(records, scan) and are_approved_and_not_held(listing.shade_rules, records, scan)
  }

  if apply(records, listing) returns kept and belong_together(kept, scan) {
    promises.belonging_needs(kept, scan)
    promises.belonging_carries_over(kept, records, scan)
  }
}

spec fn is_still_in_stock(bundle: Bundle, listing: Listing) -> Bool {
  not listing.disputed.has(bundle.number)
    and if listing.bundles.get(bundle.number) is some(row) {
      row.number == bundle.number and is_same_cut(bundle, row) and row.pieces > 0
    } else {
      keeps_unlisted_bundles(listing)
    }
}

// A scan that passed still does, unless one of its own bundles, approvals or shades was touched.
pub proof fn the_line_goes_on(records: Records, listing: Listing, scan: [Number]) {
  require belong_together(records, scan)
  require every number in scan { is_still_in_stock(records.bundles[number], listing) }
  require are_approved_and_not_held(listing.shade_rules, records, scan)

  claim if apply(records, listing) returns kept { belong_together(kept, scan) }

  if apply(records, listing) returns kept {
    promises.belonging_needs(records, scan)
    promises.belonging_carries_over(records, kept, scan)
  }
}
