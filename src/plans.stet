// Searches for the best plan. It starts from the bundles that have to go, and gives each a spare in
// turn. A spare may force other bundles out, and nothing else is ever pulled.
import ./bundles { Bundle, Layers, Number }
import ./effort { Effort, TooHard }
import ./jobs { Job, Place, max_swaps }
import ./palettes { Swatch }
import ./records { Records }
import ./stock { Option, Stock }

const steps_per_draft = 20

pub data Swap { pulled: Number, spare: Number }

pub Swap is Ordered

// The swaps are listed by the pulled bundle's number.
pub data Plan { swaps: List<Swap>, garments: Size }

// Returns none if there's no plan. The scanned bundles have to have a fault.
pub fn best(records: Records, scanned: [Bundle], sewn_in: [Number], steps: Size) -> Plan?
    fails TooHard {
  claim never panics
  claim terminates

  var effort = Effort { steps_left: steps }, searches = List<Search>()
  for job in jobs.jobs_for(scanned, sewn_in) {
    openings = job.openings(records.approvals)
    if not openings.is_empty() {
      searches.push(Search { stock: Stock(records, job, edit effort), job, openings })
    }
  }

  for size in 1..=max_swaps {
    var leader: Rank? = none
    for search in searches { search.run(size, edit leader, edit effort) }
    if leader is some(rank) {
      return Plan { swaps: rank.swaps, garments: -rank.minus_garments }
    }
  }

  none
}

// Of two plans with as many swaps, the better has the lower rank.
data Rank { minus_garments: Int, pieces: Int, changes_of_side: Int, swaps: List<Swap> }
  where -Size.largest() <= minus_garments <= 0

Rank is Ordered

// A plan in the making. The first of its pulled bundles have their spares, in the same order.
data Draft { pulled: List<Place>, spares: List<Swatch> = [], layers: Layers? = none }

type Search { job: Job, openings: List<List<Place>>, stock: Stock }
  claim @stock.is_for(@job)
  claim every pulled in @openings { @job.are_places(pulled) }

spec fn Search.has(self, draft: Draft, size: Size) -> Bool {
  draft.spares.size <= draft.pulled.size <= size <= max_swaps
    and @job.are_places(draft.pulled)
    and every spare in draft.spares { @stock.palette.has(spare) }
}

// Makes each plan with `size` swaps the leader if it's better. There mustn't be a smaller one.
fn Search.run(self, size: Size, edit leader: Rank?, edit effort: Effort) {
  proved require size <= max_swaps

  claim never panics
  claim terminates

  var drafts = @openings.filter(pulled => pulled.size <= size).map(pulled => Draft { pulled })
  while drafts.pop() is some(draft) {
    invariant every waiting in drafts { @has(waiting, size) }
    decreases effort.steps_left

    effort.spend(steps_per_draft)
    rank = @best_case(draft, size, edit effort) else continue
    if draft.pulled.size == size and leader is some(to_beat) and to_beat <= rank { continue }
    if draft.spares.size == draft.pulled.size {
      leader = rank
      continue
    }

    @branch(draft, size, edit drafts, edit effort)
  }
}

// Adds a draft for each spare that the next bundle could have. The best go on top, so that a good
// leader soon rules out most of the rest.
fn Search.branch(self, draft: Draft, size: Size, edit drafts: List<Draft>, edit effort: Effort) {
  proved require @has(draft, size) and draft.spares.size < draft.pulled.size
  proved require every waiting in drafts { @has(waiting, size) }

  claim every waiting in drafts { @has(waiting, size) }
  claim effort.steps_left <= old effort.steps_left
  claim never panics

  for option in reverse @options_for(draft, draft.pulled[draft.spares.size], edit effort) {
    if @fits(draft, option, size) { drafts.push(draft.with_option(option)) }
  }
}

// Gives each bundle that lacks a spare its best one, as if those needn't agree with each other. No
// plan that completes the draft, and pulls no more, is better. Returns none if it's a dead end.
fn Search.best_case(self, draft: Draft, size: Size, edit effort: Effort) -> Rank? {
  proved require @has(draft, size)

  claim effort.steps_left <= old effort.steps_left
  claim never panics

  var rank = Rank { minus_garments: -@job.garments(), pieces: 0, changes_of_side: 0, swaps: [] }
  for at, place in reverse draft.pulled {
    invariant 0 <= rank.pieces <= (draft.pulled.size - at) * Size.largest()

    pulled = @job.scanned[place]
    spare = draft.spares.get(at) else try @best_fit(draft, place, size, edit effort)
    rank.pieces += spare.pieces
    if spare.side != pulled.side { rank.changes_of_side += 1 }
    rank.swaps.push(Swap { pulled: pulled.number, spare: spare.number })
  }

  rank.swaps.sort()
  rank
}

fn Search.best_fit(self, draft: Draft, place: Place, size: Size, edit effort: Effort) -> Swatch? {
  proved require @has(draft, size) and place < @job.scanned.size

  claim effort.steps_left <= old effort.steps_left
  claim never panics

  @options_for(draft, place, edit effort).first_where(option => @fits(draft, option, size))?.spare
}

fn Search.options_for(self, draft: Draft, place: Place, edit effort: Effort) -> [Frozen<Option>] {
  from self
  proved require place < @job.scanned.size

  claim if succeeds {
    every option in result { option.value.is_for(@job, @stock.palette) }
  }

  claim effort.steps_left <= old effort.steps_left
  claim never panics

  options = @stock.options[place].going_with(draft.layers)
  effort.spend(options.size)
  options
}

// Whether the option agrees with the draft's spares, and no more than `size` bundles would go.
fn Search.fits(self, draft: Draft, option: Option, size: Size) -> Bool {
  proved require @has(draft, size) and @stock.palette.has(option.spare)

  claim never panics

  // The latest spare is the likeliest to object, since the draft was no dead end without it.
  for other in reverse draft.spares {
    if not @stock.palette.agree(option.spare, other) { return false }
  }

  draft.pulled.size + option.rivals.count(rival => not draft.pulled.has(rival)) <= size
}

// Gives the next bundle its spare.
fn Draft.with_option(self, option: Option) -> Draft {
  Draft {
    pulled: @pulled + option.rivals.filter(rival => not @pulled.has(rival)),
    spares: @spares + [option.spare],
    layers: @layers else option.spare.layers,
  }
}
