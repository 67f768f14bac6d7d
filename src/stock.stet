// The spares that are worth trying in a job.
import ./bundles { Bundle, Layers, Name, Side }
import ./effort { Effort }
import ./jobs { Job, Place, max_swaps }
import ./palettes { Palette, Swatch }
import ./records { Records, Shelf }
import ./rules

const steps_per_lookup = 25  // of a name, or of anything in a large map
const steps_per_listed_option = 4

// A spare for one place. If it's used, the scanned bundles that it clashes with have to go too.
pub data Option { spare: Swatch, changes_side: Bool, rivals: List<Place> }

// A place's options, with the best first in each list. A list in `by_layers` has the best option of
// each side and shade among those that have these layers or were recut.
pub type Options {
  pub readonly all: List<Frozen<Option>> = [],
  recut: List<Frozen<Option>> = [],
  by_layers: Map<Layers, List<Frozen<Option>>> = Map(),
}
  claim every option in @recut { @all.has(option) }
  claim every _, options in @by_layers {
    every option in options { @all.has(option) }
  }

// There are options for each scanned bundle, in the job's order.
pub data Stock { palette: Palette, options: List<Options> }

pub spec fn Stock.is_for(self, job: Job) -> Bool {
  @options.size == job.scanned.size and every options in @options {
    every option in options.all { option.value.is_for(job, @palette) }
  }
}

pub spec fn Option.is_for(self, job: Job, palette: Palette) -> Bool {
  palette.has(@spare) and job.are_places(@rivals)
}

pub fn Stock.new(records: Records, job: Job, edit effort: Effort) -> Stock {
  claim if succeeds { result.is_for(job) }
  claim never panics

  var spares = List<List<read Bundle>>()
  for place in 0..job.scanned.size {
    spares.push(best_of_each_kind(records, job, place, edit effort))
  }

  palette = palette_for(records, job, spares, edit effort)
  scanned = job.scanned.map(bundle => palette.swatch_of(bundle))
  var options = List<Options>()
  for place, kinds in spares {
    invariant options.size == place
    invariant every done in options {
      every option in done.all { option.value.is_for(job, palette) }
    }

    effort.spend(kinds.size, scanned.size + 4 * steps_per_lookup)
    usable = kinds.filter_map(spare => option_for(job, palette, scanned, place, spare))
    prove every option in usable { option.is_for(job, palette) }
    options.push(Options(usable, edit effort))
  }

  Stock { palette, options }
}

fn palette_for(
  records: Records,
  job: Job,
  spares: [List<read Bundle>],
  edit effort: Effort,
) -> Palette {
  proved require spares.size == job.scanned.size and every place, kinds in spares {
    every spare in kinds { spare.panel == job.scanned[place].panel }
  }

  claim if succeeds {
    every bundle in job.scanned { result.covers(bundle) }
  }

  claim if succeeds {
    every kinds in spares {
      every spare in kinds { result.covers(spare) }
    }
  }

  claim never panics

  var shades = Set.of(job.scanned.map(bundle => bundle.shade))
  for at, kinds in spares {
    invariant every bundle in job.scanned { shades.has(bundle.shade) }
    invariant every done in spares[..at] {
      every spare in done { shades.has(spare.shade) }
    }

    for spare in kinds { shades.add(spare.shade) }
  }

  effort.spend(shades.size, shades.size / 2 * steps_per_lookup)
  panels = job.scanned.map(bundle => bundle.panel)
  prove every bundle in job.scanned { panels.has(bundle.panel) }
  prove every kinds in spares {
    every spare in kinds { panels.has(spare.panel) }
  }

  prove every shade: Name { shades.keys().has(shade) == shades.has(shade) }
  Palette(records.approvals, panels, shades.keys())
}

fn Options.new(usable: [Option], edit effort: Effort) -> Options {
  claim if succeeds {
    every option in result.all { usable.has(option.value) }
  }

  var options = Options {}
  for option in usable.sorted_by(option => option.rank()) {
    if option.spare.layers is none {
      for _, list in options.by_layers { effort.spend(list.size + 1, steps_per_listed_option) }
    } else {
      effort.spend(options.going_with(option.spare.layers).size + 1, steps_per_listed_option)
    }

    options.add(Frozen.of(option))
  }

  options
}

// Lower is better, by the same order as for whole plans.
fn Option.rank(self) -> (Int, Bool, Int) { (@spare.pieces, @changes_side, @spare.number) }

// The option mustn't be better than any that was added before.
fn Options.add(edit self, take option: Frozen<Option>) {
  if option.spare.layers is some(layers) {
    if not @by_layers.has(layers) { @by_layers[layers] = @recut }
    add_unless_alike(edit @by_layers[layers], option)
  } else {
    for _, edit options in @by_layers { add_unless_alike(edit options, option) }
    @recut.push(option)
  }

  @all.push(option)
}

fn add_unless_alike(edit options: List<Frozen<Option>>, take option: Frozen<Option>) {
  is_new = options.all(
    other => other.spare.shade != option.spare.shade or other.spare.side != option.spare.side
  )
  if is_new { options.push(option) }
}

// Returns the options that are worth trying once a plan's other spares have these layers.
pub fn Options.going_with(self, layers: Layers?) -> [Frozen<Option>] {
  from self

  claim every option in result { @all.has(option) }

  wanted = layers else return @all
  if @by_layers.get(wanted) is some(options) { options } else { @recut }
}

// Spares of one kind, on one shelf, go with just the same bundles.
data Kind { side: Side?, layers: Layers?, shade: Str }

// Of each kind, a best plan can only use the smallest spare that holds enough.
fn best_of_each_kind(
  records: Records,
  job: Job,
  place: Place,
  edit effort: Effort,
) -> List<read Bundle> {
  from records
  require place < job.scanned.size

  claim if succeeds {
    every spare in result { spare.panel == job.scanned[place].panel }
  }

  claim never panics

  if not job.may_pull(place) { return [] }

  pulled = job.scanned[place]
  anchor = job.scanned[job.anchor]
  shelf = Shelf { style: anchor.style, size: anchor.size, panel: pulled.panel }
  needs_a_side = job.needs_a_side(pulled)
  in_scan = Set.of(job.scanned.map(bundle => bundle.number))
  var best = Map<Kind, read Bundle>()
  for spare in records.spares_on(shelf) {
    effort.spend(steps_per_lookup)
    if spare.pieces < anchor.pieces or (spare.side is not none) != needs_a_side { continue }
    if in_scan.has(spare.number) { continue }
    if rules.clash_between(records.approvals, spare, anchor) is not none { continue }

    kind = Kind { side: spare.side, layers: spare.layers, shade: spare.shade }
    if best.get(kind) is some(other)
        and (other.pieces, other.number) < (spare.pieces, spare.number) {
      continue
    }

    best[kind] = spare
  }

  best.values()
}

// Returns none if the spare clashes with too many bundles, or with one that has to stay.
fn option_for(
  job: Job,
  palette: Palette,
  scanned: [Swatch],
  place: Place,
  spare: Bundle,
) -> Option? {
  proved require place < scanned.size == job.scanned.size
  proved require palette.covers(spare) and every swatch in scanned { palette.has(swatch) }

  claim if result is some(option) { option.is_for(job, palette) }
  claim never panics

  swatch = palette.swatch_of(spare)
  var rivals = List<Place>()
  for other, bundle in scanned {
    if other == place or palette.agree(swatch, bundle) { continue }
    if rivals.size + 1 == max_swaps or not job.may_pull(other) { return none }
    rivals.push(other)
  }

  Option { spare: swatch, changes_side: spare.side != job.scanned[place].side, rivals }
}
