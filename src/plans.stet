// Searches for the best plan. It starts from the bundles that have to go, and gives each a spare in
// turn. A spare may force other bundles out, and nothing else is ever pulled.
import ./bundles { Bundle, Layers, Number }
import ./effort { Effort, TooHard }
import ./jobs { Job, Place, max_swaps }
import ./records { Records }
import ./stock { Option, Stock }

const steps_per_draft = 20

pub data Swap { pulled: Number, spare: Number }

pub Swap is Ordered

// The swaps are listed by the pulled bundle's number.
pub data Plan { swaps: List<Swap>, garments: Size }

// Returns none if there's no plan. The scanned bundles have to have a fault.
pub fn best(records: Records, scanned: [Bundle], sewn_in: [Number], steps: Size) -> Plan?
    fails TooHard {
  var effort = Effort { steps_left: steps }, searches = List<Search>()
  for job in jobs.jobs_for(scanned, sewn_in) {
    openings = job.openings(records.approvals)
    if not openings.is_empty() {
      searches.push(Search { stock: Stock(records, job, edit effort), job, openings })
    }
  }

  for size in 1..=max_swaps {
    var leader: Rank? = none
    for search in searches { search.run(size, edit leader, edit effort) }
    if leader is some(rank) {
      return Plan { swaps: rank.swaps, garments: -rank.minus_garments }
    }
  }

  none
}

// Of two plans with as many swaps, the better has the lower rank.
data Rank { minus_garments: Int, pieces: Int, changes_of_side: Int, swaps: List<Swap> }

Rank is Ordered

// A plan in the making. The first of its pulled bundles have their spares, in the same order.
data Draft { pulled: List<Place>, chosen: List<read Option> = [], layers: Layers? = none }

data Search { job: Job, openings: List<List<Place>>, stock: Stock }

// Makes each plan with `size` swaps the leader if it's better. There mustn't be a smaller one.
fn Search.run(self, size: Size, edit leader: Rank?, edit effort: Effort) {
  var drafts = @openings.filter(pulled => pulled.size <= size).map(pulled => Draft { pulled })
  while drafts.pop() is some(draft) {
    effort.spend(steps_per_draft)
    rank = @best_case(draft, size, edit effort) else continue
    if draft.pulled.size == size and leader is some(to_beat) and to_beat <= rank { continue }
    if draft.chosen.size == draft.pulled.size {
      leader = rank
      continue
    }

    // The best options go on top, so that a good leader soon rules out most of the rest.
    for option in reverse @options_for(draft, draft.pulled[draft.chosen.size], edit effort) {
      if @fits(draft, option, size) { drafts.push((copy draft).with_option(option.value)) }
    }
  }
}

// Gives each bundle that lacks a spare its best one, as if those needn't agree with each other. No
// plan that completes the draft, and pulls no more, is better. Returns none if it's a dead end.
fn Search.best_case(self, draft: Draft, size: Size, edit effort: Effort) -> Rank? {
  var rank = Rank { minus_garments: -@job.garments(), pieces: 0, changes_of_side: 0, swaps: [] }
  for at, place in reverse draft.pulled {
    option = draft.chosen.get(at)
      else (try @options_for(draft, place, edit effort)
        .first_where(option => @fits(draft, option, size))).value
    rank.pieces += option.spare.pieces
    if option.changes_side { rank.changes_of_side += 1 }
    rank.swaps.push(Swap { pulled: @job.scanned[place].number, spare: option.spare.number })
  }

  rank.swaps.sort()
  rank
}

fn Search.options_for(self, draft: Draft, place: Place, edit effort: Effort) -> [Frozen<Option>] {
  from self

  options = @stock.options[place].going_with(draft.layers)
  effort.spend(options.size)
  options
}

// Whether the option agrees with the draft's spares, and no more than `size` bundles would go.
fn Search.fits(self, draft: Draft, option: Option, size: Size) -> Bool {
  // The latest spare is the likeliest to object, since the draft was no dead end without it.
  for other in reverse draft.chosen {
    if not @stock.palette.agree(option.spare, other.spare) { return false }
  }

  draft.pulled.size + option.rivals.count(rival => not draft.pulled.has(rival)) <= size
}

// Gives the next bundle its spare.
fn Draft.with_option(take self, take option: read Option) -> Draft {
  for rival in option.rivals { @pulled.push_unique(rival) }
  @layers = @layers else option.spare.layers
  @chosen.push(option)
  self
}
