// Works out which of the scanned bundles have to go, whatever spares there are.
import ./bundles { Bundle, Number }
import ./rules
import ./shades { Approvals }

pub const max_swaps = 4

// A position in a job's `scanned`.
pub type Place = Size

// The search for a plan is split by its anchor, which is the smallest bundle that stays. That
// settles the style, the size and the number of garments before any spare is chosen.
pub data Job { scanned: List<Bundle>, sewn_in: List<Number>, anchor: Place }
  where anchor < scanned.size

// Every plan belongs to one of these, and those that make the most garments come first.
pub fn jobs_for(scanned: [Bundle], sewn_in: [Number]) -> List<Job> {
  smallest_first = scanned.sorted_by(bundle => bundle.pieces)
  var jobs = List<Job>()
  for anchor in reverse 0..min(scanned.size, max_swaps + 1) {
    jobs.push(Job { scanned: smallest_first, sewn_in, anchor })
  }

  jobs
}

pub spec fn Job.are_places(self, places: [Place]) -> Bool {
  places.all_distinct(place => place) and every place in places { place < @scanned.size }
}

pub fn Job.garments(self) -> Size { @scanned[@anchor].pieces }

pub fn Job.may_pull(self, place: Place) -> Bool {
  require place < @scanned.size

  place != @anchor and not @sewn_in.has(@scanned[place].number)
}

// No swap changes a panel, so one that's scanned twice has to end up as a left and a right, and one
// that's scanned once can't have a side.
pub fn Job.needs_a_side(self, bundle: Bundle) -> Bool {
  @scanned.any(other => other.panel == bundle.panel and other.number != bundle.number)
}

// Returns ways to pull bundles that leave no clash, and no bundle that's empty or wrongly sided.
// Every plan pulls all the bundles in one of them. There are at most 16, since a clash has two ends
// and only four bundles may go.
pub fn Job.openings(self, approvals: Approvals) -> List<List<Place>> {
  claim every pulled in result { @are_places(pulled) }
  claim never panics

  var openings: List<List<Place>> = [[]]
  for place, bundle in @scanned {
    if place < @anchor or bundle.pieces == 0 or (bundle.side is not none) != @needs_a_side(bundle) {
      openings = @pulling_one_of([place], openings)
    }

    for other in 0..place {
      if rules.clash_between(approvals, bundle, @scanned[other]) is not none {
        openings = @pulling_one_of([place, other], openings)
      }
    }
  }

  openings
}

fn Job.pulling_one_of(self, places: [Place], openings: [List<Place>]) -> List<List<Place>> {
  require every place in places { place < @scanned.size }
  proved require every pulled in openings { @are_places(pulled) }

  claim every pulled in result { @are_places(pulled) }

  var extended = List<List<Place>>()
  for pulled in openings {
    if places.any(place => pulled.has(place)) {
      extended.push(pulled)
    } else if pulled.size < max_swaps {
      for place in places {
        if @may_pull(place) { extended.push(pulled + [place]) }
      }
    }
  }

  extended
}
