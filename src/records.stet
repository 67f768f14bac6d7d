// The cutting records, as they're kept in memory.
import ./bundles { Bundle, Number }
import ./shades { Approvals }

pub type Records {
  pub readonly approvals: Approvals,
  pub readonly bundles: Map<Number, Bundle> = Map(),
}

pub fn Records.new(take approvals: Approvals) -> Records { Records { approvals } }

// Returns false, and changes nothing, if another bundle has that number.
pub fn Records.add(edit self, bundle: Bundle) -> Bool {
  if @bundles.has(bundle.number) { return false }
  @bundles[bundle.number] = bundle
  true
}
