// To show that the search misses no plan, the proofs take any plan as a target, and show that each
// stage keeps a way to reach it. Only claims use this module. The head of plans.stet has the
// stages.
import ./bundles { Bundle, Layers, Number }
import ./jobs { Job, Place }
import ./plans { Swap }
import ./promises { after_swaps, agree, bundles_of, in_place_of, is_plan, is_pulled }
import ./records { Records }

// A plan in a job's terms. `garment` has what ends up in each place, and `layers` are those of its
// numbered bundles.
pub spec data Target { pulled: List<Place>, garment: List<Bundle>, layers: Layers? }

pub spec fn Target.pulls_all(self, places: [Place]) -> Bool {
  every place in places { @pulled.has(place) }
}

pub spec fn Target.allows(self, layers: Layers?) -> Bool { layers is none or layers == @layers }

// What a target has to be, whatever the records say.
pub spec fn Target.belongs_to(self, job: Job) -> Bool {
  @garment.size == job.scanned.size
    and @pulled.size <= 4
    and (every place in @pulled { place < job.scanned.size and job.may_pull(place) })
    and every place, scanned in job.scanned {
      @garment[place].panel == scanned.panel
        and (@garment[place].side is not none) == job.needs_a_side(scanned)
        and @allows(@garment[place].layers)
        and (@pulled.has(place)
          or (@garment[place] == scanned and place >= job.anchor and scanned.pieces > 0))
    }
}

pub spec fn Target.mends(self, records: Records, job: Job) -> Bool {
  @belongs_to(job)
    and (every place in @pulled { is_on_offer(records, job, @garment[place]) })
    and (every bundle in @garment { not records.shade_rules.is_on_hold(bundle.shade) })
    and every i in 0..@garment.size, j in 0..@garment.size {
      i == j or agree(records.shade_rules, @garment[i], @garment[j])
    }
}

pub spec fn is_on_offer(records: Records, job: Job, spare: Bundle) -> Bool {
  records.bundles.get(spare.number) == spare
    and spare.is_spare
    and spare.pieces >= job.garments()
    and every bundle in job.scanned { bundle.number != spare.number }
}

pub proof fn pulls_no_fewer(target: Target, places: [Place]) {
  require places.all_distinct(place => place), target.pulls_all(places)

  claim places.size <= target.pulled.size

  pigeonhole(places, place => place, target.pulled)
}

// ## Every plan is a target

// The bundles are those of the scan, in any order.
spec fn are_scanned(records: Records, scan: [Number], bundles: [Bundle]) -> Bool {
  bundles.all_distinct(bundle => bundle.number)
    and (every bundle in bundles {
      scan.has(bundle.number) and records.bundles.get(bundle.number) == bundle
    })
    and every number in scan {
      any bundle in bundles { bundle.number == number }
    }
}

spec fn garment_of(records: Records, scanned: [Bundle], swaps: [Swap]) -> [Bundle] {
  scanned.map(bundle => records.bundles.get(in_place_of(swaps, bundle.number)) else bundle)
}

spec fn places_of(scanned: [Bundle], swaps: [Swap]) -> [Place] {
  claim result.size == swaps.size

  swaps.map(swap => place_of(scanned, swap.pulled))
}

spec fn place_of(scanned: [Bundle], number: Number) -> Place {
  Place.of(scanned.find_where(bundle => bundle.number == number) else 0) else 0
}

pub spec fn target_of(records: Records, scanned: [Bundle], swaps: [Swap]) -> Target {
  garment = garment_of(records, scanned, swaps)
  Target {
    pulled: places_of(scanned, swaps),
    garment,
    layers: garment.first_where(bundle => bundle.layers is not none)?.layers,
  }
}

pub proof fn a_plan_has_a_job(
  records: Records,
  scan: [Number],
  sewn_in: [Number],
  swaps: [Swap],
  scanned: [Bundle],
  all_jobs: [Job],
) {
  spec sorted = jobs.smallest_first(scanned)
  spec target = target_of(records, sorted, swaps)

  require scan.size <= 64, scanned.size <= 64, promises.are_known_and_distinct(records, scan)
  require scanned == bundles_of(records, scan), promises.are_in_number_order(scanned)
  require is_plan(records, scan, sewn_in, swaps), jobs.has_each_anchor(all_jobs, sorted, sewn_in)

  claim target.pulled.size == swaps.size
  claim any job in all_jobs { target.mends(records, job) }

  the_places_are_those_pulled(records, scan, sewn_in, swaps, sorted)
  prove promises.has_a_fit_spare(records, scan, swaps, swaps[0])
  prove any bundle in sorted { not is_pulled(swaps, bundle.number) }
  anchor = sorted.find_where(bundle => not is_pulled(swaps, bundle.number)) else 0
  pigeonhole(range_list(0, anchor), place => place, target.pulled.map(place => Int(place)))
  prove anchor < min(sorted.size, 5)
  if all_jobs.first_where(
    job => job.scanned == sorted and job.sewn_in == sewn_in and job.anchor == anchor
  ) is some(job) {
    a_plan_mends_its_job(records, scan, swaps, job)
  }
}

proof fn the_places_are_those_pulled(
  records: Records,
  scan: [Number],
  sewn_in: [Number],
  swaps: [Swap],
  scanned: [Bundle],
) {
  require scanned.size <= 64,
    are_scanned(records, scan, scanned),
    is_plan(records, scan, sewn_in, swaps)

  claim every place in places_of(scanned, swaps) { place < scanned.size }
  claim every place, bundle in scanned {
    places_of(scanned, swaps).has(place) == is_pulled(swaps, bundle.number)
  }

  prove every swap in swaps {
    scanned.get(place_of(scanned, swap.pulled))?.number == swap.pulled
  }
}

// Each place has what the plan puts there, and together they make a garment.
proof fn the_swaps_make_a_garment(
  records: Records,
  scan: [Number],
  sewn_in: [Number],
  swaps: [Swap],
  scanned: [Bundle],
) {
  spec garment = garment_of(records, scanned, swaps)
  spec rescan = after_swaps(scan, swaps)

  require are_scanned(records, scan, scanned), is_plan(records, scan, sewn_in, swaps)

  claim every place, bundle in scanned {
    records.bundles.get(in_place_of(swaps, bundle.number)) == garment[place]
      and garment[place].panel == bundle.panel
  }

  claim garment.all_distinct(bundle => bundle.number)
  claim promises.is_garment(records.shade_rules, garment)

  prove every place, bundle in scanned {
    records.bundles.get(in_place_of(swaps, bundle.number)) == garment[place]
      and garment[place].number == in_place_of(swaps, bundle.number)
  }

  promises.only_members_matter(records.shade_rules, garment, bundles_of(records, rescan))
}

proof fn a_plan_mends_its_job(records: Records, scan: [Number], swaps: [Swap], job: Job) {
  spec target = target_of(records, job.scanned, swaps)
  spec garment = target.garment

  require job.scanned.size <= 64,
    are_scanned(records, scan, job.scanned),
    is_plan(records, scan, job.sewn_in, swaps)
  require job.scanned.find_where(bundle => not is_pulled(swaps, bundle.number)) == job.anchor
  require every i in 0..job.scanned.size {
    every j in 0..i { job.scanned[j].pieces <= job.scanned[i].pieces }
  }

  claim target.mends(records, job)

  the_places_are_those_pulled(records, scan, job.sewn_in, swaps, job.scanned)
  the_swaps_make_a_garment(records, scan, job.sewn_in, swaps, job.scanned)
  prove every i in 0..garment.size, j in 0..garment.size {
    i == j or agree(records.shade_rules, garment[i], garment[j])
  }

  prove every bundle in garment { target.allows(bundle.layers) }
  prove every place, bundle in job.scanned {
    (garment[place].side is not none) == job.needs_a_side(bundle)
  } by {
    prove promises.has_its_pair(garment[place], garment)
  }

  prove every place, bundle in job.scanned {
    target.pulled.has(place)
      or (garment[place] == bundle and place >= job.anchor and bundle.pieces > 0)
  }

  prove every bundle in job.scanned {
    is_pulled(swaps, bundle.number) or bundle.pieces >= job.garments()
  }

  prove every swap in swaps {
    records.bundles.get(swap.spare) is some(spare) and is_on_offer(records, job, spare)
  }

  prove every place in target.pulled { is_on_offer(records, job, garment[place]) }
}
