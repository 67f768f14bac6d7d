// Works out the spares that are worth trying in a job. The head of plans.stet has the whole search.
//
// `Stock.new` narrows each place's shelf in three steps. `best_of_each_kind` keeps the smallest
// spare of each kind that could go with the anchor. `option_for` finds each one's rivals, and drops
// it if they can't all be pulled. `Options` puts the rest best first, and lists them by their
// layers too, so that a draft whose layers are settled tries only those that go with them.
import ./bundles { Bundle, Layers, Name, Side }
import ./effort { Effort }
import ./jobs { Job, Place, max_swaps }
import ./palettes { Palette, Swatch }
import ./promises
import ./records { Records, Shelf }
import ./rules
import ./targets { Target }

const steps_per_lookup = 25  // of a name, or of anything in a large map
const steps_per_listed_option = 4

// A spare for one place. If it's used, the scanned bundles that it clashes with have to go too.
pub data Option { spare: Swatch, changes_side: Bool, rivals: List<Place> }

// A place's options, with the best first in each list. A list in `by_layers` has the best option of
// each side and shade among those that have these layers or were recut.
pub type Options {
  pub readonly all: List<Frozen<Option>> = [],
  recut: List<Frozen<Option>> = [],
  by_layers: Map<Layers, List<Frozen<Option>>> = Map(),
}
  claim every option in @recut { @all.has(option) }
  claim every _, options in @by_layers {
    every option in options { @all.has(option) }
  }

  // Each list has only options that go with its layers.
  claim every option in @recut { option.spare.layers is none }
  claim every layers, options in @by_layers {
    every option in options { option.spare.layers is none or option.spare.layers == layers }
  }

  // An option that goes with a list's layers is left out only if one like it is there.
  claim every option in @all {
    if option.spare.layers is some(layers) { @by_layers.has(layers) } else { @recut.has(option) }
  }
  claim every layers, options in @by_layers {
    every option in @all {
      if option.spare.layers is none or option.spare.layers == layers {
        has_its_like(options, option)
      }
    }
  }

// There are options for each scanned bundle, in the job's order.
pub data Stock { palette: Palette, options: List<Options> }

pub spec fn Stock.is_for(self, job: Job) -> Bool {
  @options.size == job.scanned.size and every options in @options {
    every option in options.all { option.value.is_for(job, @palette) }
  }
}

pub spec fn Option.is_for(self, job: Job, palette: Palette) -> Bool {
  palette.has(@spare) and job.are_places(@rivals)
}

pub fn Stock.new(records: Records, job: Job, edit effort: Effort) -> Stock {
  claim if succeeds { result.is_for(job) }
  claim if succeeds {
    every target: Target {
      if target.mends(records, job) { result.serves(target) }
    }
  }

  claim never panics

  var spares = List<List<read Bundle>>()
  for place in 0..job.scanned.size {
    invariant spares.size == place
    invariant every done, kinds in spares { has_each_kind(records, job, done, kinds) }

    spares.push(best_of_each_kind(records, job, place, edit effort))
  }

  palette = palette_for(records, job, spares, edit effort)
  scanned = job.scanned.map(bundle => palette.swatch_of(bundle))
  var options = List<Options>()
  for place, kinds in spares {
    invariant options.size == place
    invariant every done in options {
      every option in done.all { option.value.is_for(job, palette) }
    }

    invariant every target: Target {
      every done in 0..place {
        if target.mends(records, job) and target.pulled.has(done) {
          options[done].serves(palette, done, target)
        }
      }
    }

    options.push(options_from(job, palette, scanned, place, kinds, edit effort))
  }

  Stock { palette, options }
}

fn options_from(
  job: Job,
  palette: Palette,
  scanned: [Swatch],
  place: Place,
  kinds: [read Bundle],
  edit effort: Effort,
) -> Options {
  proved require place < job.scanned.size and are_swatches_of(job, palette, scanned)
  proved require every spare in kinds {
    palette.covers(spare) and spare.panel == job.scanned[place].panel
  }

  claim if succeeds {
    every option in result.all { option.value.is_for(job, palette) }
  }

  claim if succeeds {
    every target: Target {
      if is_sought(job, palette, place, target) and has_kind_of(kinds, target.garment[place]) {
        result.serves(palette, place, target)
      }
    }
  }

  claim never panics

  effort.spend(kinds.size, scanned.size + 4 * steps_per_lookup)
  usable = kinds.filter_map(spare => option_for(job, palette, scanned, place, spare))

  prove every target: Target {
    if is_sought(job, palette, place, target) and has_kind_of(kinds, target.garment[place]) {
      any option in usable { palette.stands_in(option.spare, target, place) }
    }
  }

  options = Options(usable, edit effort)
  prove every target: Target {
    if is_sought(job, palette, place, target) and has_kind_of(kinds, target.garment[place]) {
      options.serves(palette, place, target)
    }
  } by {
    a_stand_in_is_enough(job, palette, place, options, target)
  }

  options
}

fn palette_for(
  records: Records,
  job: Job,
  spares: [List<read Bundle>],
  edit effort: Effort,
) -> Palette {
  proved require spares.size == job.scanned.size and every place, kinds in spares {
    every spare in kinds { spare.panel == job.scanned[place].panel }
  }

  claim if succeeds {
    every bundle in job.scanned { result.covers(bundle) }
  }

  claim if succeeds {
    every kinds in spares {
      every spare in kinds { result.covers(spare) }
    }
  }

  claim if succeeds {
    every target: Target {
      if target.mends(records, job) { result.accepts(target) }
    }
  }

  claim never panics

  var shades = Set.of(job.scanned.map(bundle => bundle.shade))
  for at, kinds in spares {
    invariant every bundle in job.scanned { shades.has(bundle.shade) }
    invariant every done in spares[..at] {
      every spare in done { shades.has(spare.shade) }
    }

    for spare in kinds { shades.add(spare.shade) }
  }

  effort.spend(shades.size, shades.size / 2 * steps_per_lookup)
  panels = job.scanned.map(bundle => bundle.panel)

  prove every shade: Name { shades.keys().has(shade) == shades.has(shade) }
  Palette(records.shade_rules, panels, shades.keys())
}

fn Options.new(usable: [Option], edit effort: Effort) -> Options {
  claim if succeeds {
    every option in result.all { usable.has(option.value) }
  }

  claim if succeeds {
    every option in usable {
      any kept in result.all { kept.value == option }
    }
  }

  var options = Options {}
  for option in usable.sorted_by(option => option.rank()) {
    if option.spare.layers is none {
      for _, list in options.by_layers { effort.spend(list.size + 1, steps_per_listed_option) }
    } else {
      effort.spend(options.going_with(option.spare.layers).size + 1, steps_per_listed_option)
    }

    options.add(Frozen.of(option))
  }

  options
}

// Lower is better, by the same order as for whole plans.
fn Option.rank(self) -> (Int, Bool, Int) { (@spare.pieces, @changes_side, @spare.number) }

// The option mustn't be better than any that was added before.
fn Options.add(edit self, take option: Frozen<Option>) {
  claim @all == old @all + [old option]

  if option.spare.layers is some(layers) {
    if not @by_layers.has(layers) { @by_layers[layers] = @recut }
    add_unless_alike(edit @by_layers[layers], option)
  } else {
    for _, edit options in @by_layers { add_unless_alike(edit options, option) }
    @recut.push(option)
  }

  @all.push(option)
}

fn add_unless_alike(edit options: List<Frozen<Option>>, take option: Frozen<Option>) {
  is_new = options.all(
    other => other.spare.shade != option.spare.shade or other.spare.side != option.spare.side
  )
  if is_new { options.push(option) }
}

// Returns the options that are worth trying once a plan's other spares have these layers.
pub fn Options.going_with(self, layers: Layers?) -> [Frozen<Option>] {
  from self

  claim every option in result { @all.has(option) }
  claim if layers is none { result == @all }
  claim if layers is not none {
    (every option in result { option.spare.layers is none or option.spare.layers == layers })
      and every option in @all {
        if option.spare.layers is none or option.spare.layers == layers {
          has_its_like(result, option)
        }
      }
  }

  wanted = layers else return @all
  if @by_layers.get(wanted) is some(options) { options } else { @recut }
}

// Spares of one kind, on one shelf, go with just the same bundles.
data Kind { side: Side?, layers: Layers?, shade: Str }

fn Kind.of(spare: Bundle) -> Kind {
  Kind { side: spare.side, layers: spare.layers, shade: spare.shade }
}

// Of each kind, a best plan can only use the smallest spare that holds enough.
fn best_of_each_kind(
  records: Records,
  job: Job,
  place: Place,
  edit effort: Effort,
) -> List<read Bundle> {
  from records
  require place < job.scanned.size

  claim if succeeds { has_each_kind(records, job, place, result) }
  claim never panics

  if not job.may_pull(place) { return [] }

  pulled = job.scanned[place]
  anchor = job.scanned[job.anchor]
  shelf = Shelf { style: anchor.style, size: anchor.size, panel: pulled.panel }
  needs_a_side = job.needs_a_side(pulled)
  in_scan = Set.of(job.scanned.map(bundle => bundle.number))
  var best = Map<Kind, read Bundle>()
  on_shelf = records.spares_on(shelf)
  for at, spare in on_shelf {
    invariant every kind, kept in best { kept.panel == pulled.panel and kind == Kind.of(kept) }
    invariant every earlier in on_shelf[..at] {
      if could_be_used(records, job, place, earlier) { best.has(Kind.of(earlier)) }
    }

    effort.spend(steps_per_lookup)
    if spare.pieces < anchor.pieces or (spare.side is not none) != needs_a_side { continue }
    if in_scan.has(spare.number) or records.shade_rules.is_on_hold(spare.shade) { continue }
    if rules.clash_between(records.shade_rules, spare, anchor) is not none { continue }

    kind = Kind.of(spare)
    if best.get(kind) is some(other)
        and (other.pieces, other.number) < (spare.pieces, spare.number) {
      continue
    }

    best[kind] = spare
  }

  prove every target: Target {
    if target.mends(records, job) and target.pulled.has(place) {
      on_shelf.has(target.garment[place])
        and could_be_used(records, job, place, target.garment[place])
    }
  } by {
    prove target.garment[job.anchor] == anchor
  }

  best.values()
}

// Returns none if the spare clashes with too many bundles, or with one that has to stay.
fn option_for(
  job: Job,
  palette: Palette,
  scanned: [Swatch],
  place: Place,
  spare: Bundle,
) -> Option? {
  proved require place < job.scanned.size and are_swatches_of(job, palette, scanned)
  proved require palette.covers(spare) and spare.panel == job.scanned[place].panel

  claim if result is some(option) {
    option.is_for(job, palette) and option.is_fair(job, palette, place)
  }

  claim every target: Target {
    if is_sought(job, palette, place, target) and Kind.of(spare) == Kind.of(target.garment[place]) {
      result is some(option) and palette.stands_in(option.spare, target, place)
    }
  }

  claim never panics

  swatch = palette.swatch_of(spare)
  var rivals = List<Place>()
  for other, bundle in scanned {
    invariant rivals.all_distinct(rival => rival) and rivals.size < max_swaps
    invariant every rival in rivals { rival < other and rival != place }

    if other == place or palette.agree(swatch, bundle) { continue }
    prove every target: Target {
      if is_sought(job, palette, place, target) and palette.stands_in(swatch, target, place) {
        target.pulled.has(other) and rivals.size + 2 <= target.pulled.size
      }
    } by {
      targets.pulls_no_fewer(target, rivals + [other, place])
    }

    if rivals.size + 1 == max_swaps or not job.may_pull(other) { return none }
    rivals.push(other)
  }

  Option { spare: swatch, changes_side: spare.side != job.scanned[place].side, rivals }
}

// ## Terms for the proof that no plan is missed

// Whatever spares have been chosen so far, each of the target's has an option to stand in for it.
pub spec fn Stock.serves(self, target: Target) -> Bool {
  @palette.accepts(target) and every place in target.pulled {
    place < @options.size and @options[place].serves(@palette, place, target)
  }
}

pub spec fn Options.serves(self, palette: Palette, place: Int, target: Target) -> Bool {
  (any option in @all { option.value.suits(palette, place, target) })
    and any option in @going_with(target.layers) { option.value.suits(palette, place, target) }
}

pub spec fn Option.suits(self, palette: Palette, place: Int, target: Target) -> Bool {
  palette.stands_in(@spare, target, place) and target.pulls_all(@rivals)
}

// It forces out no bundle that could have stayed.
spec fn Option.is_fair(self, job: Job, palette: Palette, place: Int) -> Bool {
  job.scanned.get(place) is some(pulled)
    and palette.panels.get(@spare.panel) == pulled.panel
    and every target: Target {
      if is_sought(job, palette, place, target) and palette.stands_in(@spare, target, place) {
        target.pulls_all(@rivals)
      }
    }
}

spec fn is_sought(job: Job, palette: Palette, place: Int, target: Target) -> Bool {
  0 <= place < job.scanned.size
    and target.belongs_to(job)
    and palette.accepts(target)
    and target.pulled.has(place)
}

spec fn are_swatches_of(job: Job, palette: Palette, swatches: [Swatch]) -> Bool {
  swatches.size == job.scanned.size and every place, swatch in swatches {
    palette.has(swatch)
      and palette.describes(swatch, job.scanned[place])
      and swatch.layers == job.scanned[place].layers
  }
}

spec fn has_its_like(options: [Frozen<Option>], option: Option) -> Bool {
  any other in options {
    other.spare.shade == option.spare.shade and other.spare.side == option.spare.side
  }
}

spec fn has_kind_of(kinds: [read Bundle], spare: Bundle) -> Bool {
  any other in kinds { Kind.of(other) == Kind.of(spare) }
}

spec fn has_each_kind(records: Records, job: Job, place: Int, kinds: [read Bundle]) -> Bool {
  0 <= place < job.scanned.size
    and (every spare in kinds { spare.panel == job.scanned[place].panel })
    and every target: Target {
      if target.mends(records, job) and target.pulled.has(place) {
        has_kind_of(kinds, target.garment[place])
      }
    }
}

spec fn could_be_used(records: Records, job: Job, place: Int, spare: Bundle) -> Bool {
  job.scanned.get(place) is some(pulled)
    and targets.is_on_offer(records, job, spare)
    and not records.shade_rules.is_on_hold(spare.shade)
    and (spare.side is not none) == job.needs_a_side(pulled)
    and promises.agree(records.shade_rules, spare, job.scanned[job.anchor])
}

proof fn a_stand_in_is_enough(
  job: Job,
  palette: Palette,
  place: Int,
  options: Options,
  target: Target,
) {
  require is_sought(job, palette, place, target)
  require every option in options.all { option.value.is_fair(job, palette, place) }
  require any option in options.all { palette.stands_in(option.spare, target, place) }

  claim options.serves(palette, place, target)
}
