// Searches for the best plan. It starts from the bundles that have to go, and gives each a spare in
// turn. A spare may force other bundles out, and nothing else is ever pulled.
//
// A REPLACE passes through these stages.
//
// 1. lanes.stet chooses a thread and a limit on the steps, which effort.stet counts. protocol.stet
//    reads the request, and `remedies.find` calls `best` if a scanned bundle has a fault.
// 2. jobs.stet sorts the scan by pieces, and a *place* is a position in that order. The smallest
//    bundle that stays is the *anchor*, which settles the style, the size and the garments. At most
//    four bundles go, so it's one of the five smallest, and there's a *job* for each of those.
// 3. jobs.stet also lists each job's *openings*. An opening is a set of places that takes in every
//    bundle that has to go and one end of every clash. A job with none is dropped.
// 4. stock.stet builds each job's *stock*, which is the *options* for each place. An option is a
//    spare that's worth trying there, with its *rivals*: the scanned bundles that it would force
//    out. For speed, a spare is kept as a *swatch*, whose panel and shade are numbers from the
//    job's *palette* (palettes.stet).
// 5. This file makes a *draft* of each opening. It extends a draft by giving the next pulled bundle
//    an option, and pulling that option's rivals too. Once each has its spare, the draft is a plan.
//    Every job is searched for plans of one swap, then two, and so on, and the best *rank* wins.
// 6. `remedies.is_sound` checks that plan afresh, as the station's next scan would.
//
// A *target* (targets.stet) serves only the proof that no plan is missed, and never exists at run
// time. It stands for any plan, and each stage's claims say that it keeps a way to reach it. To
// follow the search, skip whatever mentions one, every `spec fn` and every `proof fn`.
// `stet doc src/plans.stet --code` prints a file without its claims and proofs.
import ./bundles { Bundle, Layers, Number }
import ./effort { Effort, TooHard }
import ./jobs { Job, Place, max_swaps }
import ./palettes { Swatch }
import ./records { Records }
import ./stock { Option, Stock }
import ./targets { Target }

const steps_per_draft = 20

pub data Swap { pulled: Number, spare: Number }

pub Swap is Ordered

// The swaps are listed by the pulled bundle's number.
pub data Plan { swaps: List<Swap>, garments: Size }

// Returns none if there's no plan. The scanned bundles have to have a fault.
pub fn best(records: Records, scanned: [Bundle], sewn_in: [Number], steps: Size) -> Plan?
    fails TooHard {
  claim if succeeds {
    every target: Target {
      every job in jobs.jobs_for(scanned, sewn_in) {
        if target.mends(records, job) {
          result is some(plan) and plan.swaps.size <= max(target.pulled.size, 1)
        }
      }
    }
  }

  claim never panics
  claim terminates

  var effort = Effort { steps_left: steps }, searches = List<Search>()
  all_jobs = jobs.jobs_for(scanned, sewn_in)
  for at, job in all_jobs {
    invariant every target: Target {
      every done in all_jobs[..at] {
        if target.mends(records, done) {
          any search in searches { search.can_reach(target) }
        }
      }
    }

    openings = job.openings(records)
    if not openings.is_empty() {
      searches.push(Search { stock: Stock(records, job, edit effort), job, openings })
    }
  }

  for size in 1..max_swaps + 1 {
    invariant every target: Target {
      every search in searches {
        if size > 1 and search.can_reach(target) { target.pulled.size >= size }
      }
    }

    if best_of_size(searches, size, edit effort) is some(rank) {
      return Plan { swaps: rank.swaps, garments: -rank.minus_garments }
    }
  }

  none
}

fn best_of_size(searches: [Search], size: Size, edit effort: Effort) -> Rank? {
  proved require size <= max_swaps

  claim if succeeds and result is some(rank) { rank.swaps.size <= size }
  claim if succeeds and result is none {
    every target: Target {
      every search in searches {
        if search.can_reach(target) { target.pulled.size > size }
      }
    }
  }

  var leader: Rank? = none
  for search in searches { search.run(size, edit leader, edit effort) }

  leader
}

// Of two plans with as many swaps, the better has the lower rank.
data Rank { minus_garments: Int, pieces: Int, changes_of_side: Int, swaps: List<Swap> }
  where -Size.largest() <= minus_garments <= 0

Rank is Ordered

// A plan in the making. The first of its pulled bundles have their spares, in the same order.
data Draft { pulled: List<Place>, spares: List<Swatch> = [], layers: Layers? = none }

type Search { job: Job, openings: List<List<Place>>, stock: Stock }
  claim @stock.is_for(@job)
  claim every pulled in @openings { @job.are_places(pulled) }

spec fn Search.has(self, draft: Draft, size: Size) -> Bool {
  draft.spares.size <= draft.pulled.size <= size <= max_swaps
    and @job.are_places(draft.pulled)
    and every spare in draft.spares { @stock.palette.has(spare) }
}

// Makes each plan with `size` swaps the leader if it's better. There mustn't be a smaller one.
fn Search.run(self, size: Size, edit leader: Rank?, edit effort: Effort) {
  proved require size <= max_swaps
  proved require if leader is some(rank) { rank.swaps.size <= size }

  claim if leader is some(rank) { rank.swaps.size <= size } else { old leader is none }
  claim if succeeds and leader is none {
    every target: Target { not @seeks(target, size) }
  }

  claim never panics
  claim terminates

  var drafts = @openings.filter(pulled => pulled.size <= size).map(pulled => Draft { pulled })
  prove every target: Target {
    every pulled in @openings {
      if @seeks(target, size) and target.pulls_all(pulled) {
        pulled.size <= size and @leads_to(Draft { pulled }, target)
      }
    }
  } by {
    targets.pulls_no_fewer(target, pulled)
  }

  while drafts.pop() is some(draft) {
    invariant every waiting in drafts { @has(waiting, size) }
    invariant if leader is some(rank) { rank.swaps.size <= size } else { old leader is none }
    invariant leader is not none or every target: Target {
      if @seeks(target, size) {
        any waiting in drafts { @leads_to(waiting, target) }
      }
    }

    decreases effort.steps_left

    effort.spend(steps_per_draft)
    rank = @best_case(draft, size, edit effort) else continue
    if draft.pulled.size == size and leader is some(to_beat) and to_beat <= rank { continue }
    if draft.spares.size == draft.pulled.size {
      leader = rank
      continue
    }

    @branch(draft, size, edit drafts, edit effort)
  }
}

// Adds a draft for each spare that the next bundle could have. The best go on top, so that a good
// leader soon rules out most of the rest.
fn Search.branch(self, draft: Draft, size: Size, edit drafts: List<Draft>, edit effort: Effort) {
  proved require @has(draft, size) and draft.spares.size < draft.pulled.size
  proved require every waiting in drafts { @has(waiting, size) }

  claim every waiting in drafts { @has(waiting, size) }
  claim every waiting in old drafts { drafts.has(waiting) }
  claim if succeeds {
    every target: Target {
      if @seeks(target, size) and @leads_to(draft, target) {
        any next in drafts { @leads_to(next, target) }
      }
    }
  }

  claim effort.steps_left <= old effort.steps_left
  claim never panics

  spec place = draft.pulled[draft.spares.size]
  options = @options_for(draft, draft.spares.size, edit effort)
  for at, option in reverse options {
    invariant every target: Target {
      every done in options[at..] {
        if @seeks(target, size)
            and @leads_to(draft, target)
            and done.value.suits(@stock.palette, place, target) {
          any next in drafts { @leads_to(next, target) }
        }
      }
    }

    if @fits(draft, option, size) { drafts.push(@extended(draft, option, size)) }
  }
}

// Gives each bundle that lacks a spare its best one, as if those needn't agree with each other. No
// plan that completes the draft, and pulls no more, is better. Returns none if it's a dead end.
fn Search.best_case(self, draft: Draft, size: Size, edit effort: Effort) -> Rank? {
  proved require @has(draft, size)

  claim if succeeds and result is some(rank) { rank.swaps.size == draft.pulled.size }
  claim if succeeds and result is none { @is_dead_end(draft, size) }
  claim effort.steps_left <= old effort.steps_left
  claim never panics

  var rank = Rank { minus_garments: -@job.garments(), pieces: 0, changes_of_side: 0, swaps: [] }
  for at, place in reverse draft.pulled {
    invariant 0 <= rank.pieces <= (draft.pulled.size - at) * Size.largest()

    pulled = @job.scanned[place]
    spare = draft.spares.get(at) else try @best_fit(draft, at, size, edit effort)
    rank.pieces += spare.pieces
    if spare.side != pulled.side { rank.changes_of_side += 1 }
    rank.swaps.push(Swap { pulled: pulled.number, spare: spare.number })
  }

  rank.swaps.sort()
  rank
}

fn Search.best_fit(self, draft: Draft, at: Size, size: Size, edit effort: Effort) -> Swatch? {
  proved require @has(draft, size) and draft.spares.size <= at < draft.pulled.size

  claim if succeeds and result is none { @is_dead_end(draft, size) }
  claim effort.steps_left <= old effort.steps_left
  claim never panics

  @options_for(draft, at, edit effort).first_where(option => @fits(draft, option, size))?.spare
}

fn Search.options_for(self, draft: Draft, at: Size, edit effort: Effort) -> [Frozen<Option>] {
  from self
  proved require at < draft.pulled.size and @job.are_places(draft.pulled)

  claim if succeeds {
    every target: Target {
      if @can_reach(target) and @leads_to(draft, target) {
        any option in result { option.value.suits(@stock.palette, draft.pulled[at], target) }
      }
    }
  }

  claim if succeeds {
    every option in result { option.value.is_for(@job, @stock.palette) }
  }

  claim effort.steps_left <= old effort.steps_left
  claim never panics

  options = @stock.options[draft.pulled[at]].going_with(draft.layers)
  effort.spend(options.size)
  options
}

// Whether the option agrees with the draft's spares, and no more than `size` bundles would go.
fn Search.fits(self, draft: Draft, option: Option, size: Size) -> Bool {
  proved require @has(draft, size) and option.is_for(@job, @stock.palette)

  claim if result { grown(draft.pulled, option).size <= size }
  claim every target: Target {
    every at in draft.spares.size..draft.pulled.size {
      if @seeks(target, size)
          and @leads_to(draft, target)
          and option.suits(@stock.palette, draft.pulled[at], target) {
        result
      }
    }
  }

  claim never panics

  // The latest spare is the likeliest to object, since the draft was no dead end without it.
  for other in reverse draft.spares {
    if not @stock.palette.agree(option.spare, other) { return false }
  }

  prove every target: Target {
    if target.pulls_all(draft.pulled) and target.pulls_all(option.rivals) {
      grown(draft.pulled, option).size <= target.pulled.size
    }
  } by {
    targets.pulls_no_fewer(target, grown(draft.pulled, option))
  }

  draft.pulled.size + option.rivals.count(rival => not draft.pulled.has(rival)) <= size
}

// Gives the next bundle its spare.
fn Search.extended(self, draft: Draft, option: Option, size: Size) -> Draft {
  proved require @has(draft, size) and draft.spares.size < draft.pulled.size
  proved require option.is_for(@job, @stock.palette) and grown(draft.pulled, option).size <= size

  claim @has(result, size)
  claim every target: Target {
    if @leads_to(draft, target)
        and option.suits(@stock.palette, draft.pulled[draft.spares.size], target) {
      @leads_to(result, target)
    }
  }

  Draft {
    pulled: draft.pulled + option.rivals.filter(rival => not draft.pulled.has(rival)),
    spares: draft.spares + [option.spare],
    layers: draft.layers else option.spare.layers,
  }
}

// ## Terms for the proof that no plan is missed

spec fn grown(pulled: [Place], option: Option) -> [Place] {
  pulled + option.rivals.filter(rival => not pulled.has(rival))
}

spec fn Search.can_reach(self, target: Target) -> Bool {
  target.pulled.size <= 4 and jobs.has_one_for(@openings, target) and @stock.serves(target)
}

spec fn Search.seeks(self, target: Target, size: Int) -> Bool {
  @can_reach(target) and target.pulled.size <= size
}

// The draft pulls only what the target does, and its spares stand in for the target's.
spec fn Search.leads_to(self, draft: Draft, target: Target) -> Bool {
  target.pulls_all(draft.pulled)
    and target.allows(draft.layers)
    and draft.spares.size <= draft.pulled.size
    and every at, spare in draft.spares {
      @stock.palette.stands_in(spare, target, draft.pulled[at])
    }
}

spec fn Search.is_dead_end(self, draft: Draft, size: Int) -> Bool {
  every target: Target { not (@seeks(target, size) and @leads_to(draft, target)) }
}
