// Tells a station everything that it has to swap before it may sew.
import ./plans { Plan }
import ./records { Records }
import ./rules
import ./scans { MarkedScan }
import ./verdicts { Verdict }

pub type Remedy = as_checked(Verdict) | swap(Plan) | no_plan | too_hard

pub fn find(records: Records, marked: MarkedScan, steps: Size) -> Remedy {
  if verdicts.find_misread(records, marked.scan) is some(stop) { return :as_checked(:stop(stop)) }

  scanned = verdicts.look_up(records, marked.scan)
  if scanned.all(bundle => rules.fault_of(records.approvals, bundle, scanned) is none) {
    return :as_checked(verdicts.check(records, marked.scan))
  }

  best = plans.best(records, scanned, marked.sewn_in, steps) catch _ { return :too_hard }
  if best is some(plan) { :swap(plan) } else { :no_plan }
}
