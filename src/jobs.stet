// Works out which of the scanned bundles have to go, whatever spares there are. The head of
// plans.stet has the whole search.
import ./bundles { Bundle, Number }
import ./records { Records }
import ./rules
import ./targets { Target }

pub const max_swaps = 4

// A position in a job's `scanned`.
pub type Place = Size

// The search for a plan is split by its anchor, which is the smallest bundle that stays. That
// settles the style, the size and the number of garments before any spare is chosen.
pub data Job { scanned: List<Bundle>, sewn_in: List<Number>, anchor: Place }
  where anchor < scanned.size

// Every plan belongs to one of these, and those that make the most garments come first.
pub fn jobs_for(scanned: [Bundle], sewn_in: [Number]) -> List<Job> {
  claim has_each_anchor(result, smallest_first(scanned), sewn_in)

  sorted = smallest_first(scanned)
  count = min(scanned.size, max_swaps + 1)
  found = List.filled_by(count, i => Job { scanned: sorted, sewn_in, anchor: count - 1 - i })
  prove every anchor in 0..count { found[count - 1 - anchor].anchor == anchor }
  found
}

pub fn smallest_first(bundles: [Bundle]) -> List<Bundle> {
  bundles.sorted_by(bundle => bundle.pieces)
}

pub spec fn Job.are_places(self, places: [Place]) -> Bool {
  places.all_distinct(place => place) and every place in places { place < @scanned.size }
}

pub fn Job.garments(self) -> Size { @scanned[@anchor].pieces }

pub fn Job.may_pull(self, place: Place) -> Bool {
  require place < @scanned.size

  place != @anchor and not @sewn_in.has(@scanned[place].number)
}

// No swap changes a panel, so one that's scanned twice has to end up as a left and a right, and one
// that's scanned once can't have a side.
pub fn Job.needs_a_side(self, bundle: Bundle) -> Bool {
  @scanned.any(other => other.panel == bundle.panel and other.number != bundle.number)
}

// Returns ways to pull bundles that leave no clash, and no bundle that's empty, on hold or wrongly
// sided. Every plan pulls all the bundles in one of them. There are at most 16, since a clash has
// two ends and only four bundles may go.
pub fn Job.openings(self, records: Records) -> List<List<Place>> {
  claim every pulled in result { @are_places(pulled) }
  claim every target: Target {
    if target.mends(records, self) { has_one_for(result, target) }
  }

  claim never panics

  var openings: List<List<Place>> = [[]]
  for place, bundle in @scanned {
    if place < @anchor
        or bundle.pieces == 0
        or records.shade_rules.is_on_hold(bundle.shade)
        or (bundle.side is not none) != @needs_a_side(bundle) {
      openings = @pulling_one_of([place], openings)
    }

    for other in 0..place {
      if rules.clash_between(records.shade_rules, bundle, @scanned[other]) is not none {
        openings = @pulling_one_of([place, other], openings)
      }
    }
  }

  openings
}

fn Job.pulling_one_of(self, places: [Place], openings: [List<Place>]) -> List<List<Place>> {
  require every place in places { place < @scanned.size }
  proved require every pulled in openings { @are_places(pulled) }

  claim every pulled in result { @are_places(pulled) }
  claim every target: Target {
    if @pulls_one_of(places, target) and has_one_for(openings, target) {
      has_one_for(result, target)
    }
  }

  var extended = List<List<Place>>()
  for pulled in openings { extended += @with_one_of(places, pulled) }

  extended
}

fn Job.with_one_of(self, places: [Place], pulled: [Place]) -> List<List<Place>> {
  require every place in places { place < @scanned.size }
  proved require @are_places(pulled)

  claim every longer in result { @are_places(longer) }
  claim every target: Target {
    if @pulls_one_of(places, target) and target.pulls_all(pulled) { has_one_for(result, target) }
  }

  if places.any(place => pulled.has(place)) { return [pulled] }
  prove every target: Target {
    every place in places {
      if target.pulls_all(pulled) and target.pulled.has(place) { pulled.size < target.pulled.size }
    }
  } by {
    targets.pulls_no_fewer(target, pulled + [place])
  }

  if pulled.size >= max_swaps { return [] }
  places.filter(place => @may_pull(place)).map(place => pulled + [place])
}

// ## Terms for the proof that no plan is missed

pub spec fn has_each_anchor(jobs: [Job], scanned: [Bundle], sewn_in: [Number]) -> Bool {
  every anchor in 0..min(scanned.size, 5) {
    any job in jobs {
      job.scanned == scanned and job.sewn_in == sewn_in and job.anchor == anchor
    }
  }
}

spec fn Job.pulls_one_of(self, places: [Place], target: Target) -> Bool {
  target.belongs_to(self) and any place in places { target.pulled.has(place) }
}

pub spec fn has_one_for(openings: [List<Place>], target: Target) -> Bool {
  any pulled in openings { target.pulls_all(pulled) }
}
