// Tells a station everything that it has to swap before it may sew.
import ./jobs
import ./plans { Plan, Swap }
import ./promises { after_swaps, are_known_and_distinct, belong_together, is_plan, make_exactly }
import ./records { Records }
import ./rules
import ./scans { MarkedScan, Scan }
import ./targets
import ./verdicts { Verdict }

pub type Remedy = as_checked(Verdict) | swap(Plan) | no_plan | too_hard

// `steps` limits the search for a plan.
pub fn find(records: Records, marked: MarkedScan, steps: Size) -> Remedy {
  spec scan = marked.scan.numbers

  claim (result is :as_checked(_))
    == (not are_known_and_distinct(records, scan) or belong_together(records, scan))
  claim (result is :as_checked(:go(_))) == belong_together(records, scan)
  claim if result is :as_checked(verdict) { verdict == verdicts.check(records, marked.scan) }
  claim if result is :swap(plan) { is_as_promised(records, marked, plan) }

  // The station is never told to pull a bundle that's sewn in.
  claim if result is :swap(plan) {
    every swap in plan.swaps { not marked.sewn_in.has(swap.pulled) }
  }

  // It's never told that there's no plan when there is, or given more swaps than are needed.
  claim every swaps: List<Swap> {
    if is_plan(records, scan, marked.sewn_in, swaps) {
      result is not :no_plan and if result is :swap(plan) { plan.swaps.size <= swaps.size }
    }
  }

  // `check` would also look for single spares, which is wasted work if a plan is needed.
  if verdicts.find_misread(records, marked.scan) is none {
    scanned = verdicts.look_up(records, marked.scan)
    if scanned.any(bundle => rules.fault_of(records.shade_rules, bundle, scanned) is not none) {
      best = plans.best(records, scanned, marked.sewn_in, steps) catch _ { return :too_hard }
      prove every swaps: List<Swap> {
        if is_plan(records, scan, marked.sewn_in, swaps) {
          best is some(found) and found.swaps.size <= swaps.size
        }
      } by {
        targets.a_plan_has_a_job(
          records,
          scan,
          marked.sewn_in,
          swaps,
          scanned,
          jobs.jobs_for(scanned, marked.sewn_in),
        )
      }

      plan = best else return :no_plan

      // Only a bug in the search could fail this, and an error is better than a ruined garment.
      return if is_sound(records, marked, plan) { :swap(plan) } else { :too_hard }
    }
  }

  :as_checked(verdicts.check(records, marked.scan))
}

spec fn is_as_promised(records: Records, marked: MarkedScan, plan: Plan) -> Bool {
  is_plan(records, marked.scan.numbers, marked.sewn_in, plan.swaps)
    and make_exactly(records, after_swaps(marked.scan.numbers, plan.swaps), plan.garments)
    and every i in 0..plan.swaps.size {
      every j in 0..i { plan.swaps[j].pulled < plan.swaps[i].pulled }
    }
}

// A station that makes all the swaps, and scans again in any order, may sew what it was promised.
pub proof fn the_swaps_get_a_go_ahead(
  records: Records,
  marked: MarkedScan,
  steps: Size,
  rescan: Scan,
) {
  claim if find(records, marked, steps) returns :swap(plan)
      and is_permutation(rescan.numbers, after_swaps(marked.scan.numbers, plan.swaps)) {
    if verdicts.check(records, rescan) returns verdict { verdict == :go(plan.garments) }
  }

  if find(records, marked, steps) returns :swap(plan) {
    promises.reordering_keeps_belonging(
      records,
      rescan.numbers,
      after_swaps(marked.scan.numbers, plan.swaps),
    )
  }
}

// Makes the swaps, and checks the new scan as the station would.
fn is_sound(records: Records, marked: MarkedScan, plan: Plan) -> Bool {
  claim if result { is_as_promised(records, marked, plan) }

  scan = marked.scan.numbers
  swaps = plan.swaps
  if not (1 <= swaps.size <= 4) { return false }
  if not swaps.all(swap => may_make(records, marked, swap)) { return false }
  for at, swap in swaps {
    if swaps[..at].any(earlier => earlier.pulled >= swap.pulled) { return false }
  }

  smallest = scan.first_where(
    number => swaps.all(swap => swap.pulled != number)
      and records.bundles.get(number)?.pieces == plan.garments
  ) else return false
  rescan = scan.map(number => swaps.first_where(swap => swap.pulled == number)?.spare else number)
  prove rescan == after_swaps(scan, swaps)
  proof promises.reordering_keeps_belonging(records, Scan(rescan).numbers, rescan)
  if verdicts.check(records, Scan(rescan)) != :go(plan.garments) { return false }

  prove belong_together(records, after_swaps(scan, swaps))
  prove make_exactly(records, after_swaps(scan, swaps), plan.garments)
  prove swaps.all_distinct(swap => swap.pulled)
  prove every swap in swaps { promises.in_place_of(swaps, swap.pulled) == swap.spare }
  prove every swap in swaps { after_swaps(scan, swaps).has(swap.spare) }
  prove not promises.is_pulled(swaps, smallest)
  prove every swap in swaps { promises.has_a_fit_spare(records, scan, swaps, swap) }
  true
}

fn may_make(records: Records, marked: MarkedScan, swap: Swap) -> Bool {
  pulled = records.bundles.get(swap.pulled) else return false
  spare = records.bundles.get(swap.spare) else return false
  marked.scan.numbers.has(swap.pulled)
    and not marked.sewn_in.has(swap.pulled)
    and not marked.scan.numbers.has(swap.spare)
    and spare.is_spare
    and spare.panel == pulled.panel
}
