// The spares that are worth trying in a job.
import ./bundles { Bundle, Layers, Name, Side }
import ./effort { Effort }
import ./jobs { Job, Place, max_swaps }
import ./palettes { Palette, Swatch }
import ./records { Records, Shelf }
import ./rules

const steps_per_lookup = 25  // of a name, or of anything in a large map

// A spare for one place. If it's used, the scanned bundles that it clashes with have to go too.
pub data Option { spare: Swatch, changes_side: Bool, rivals: List<Place> }

// A place's options, with the best first in each list. A list in `by_layers` has the best option of
// each side and shade among those that have these layers or were recut.
pub type Options {
  all: List<Frozen<Option>> = [],
  recut: List<Frozen<Option>> = [],
  by_layers: Map<Layers, List<Frozen<Option>>> = Map(),
}

// There are options for each scanned bundle, in the job's order.
pub data Stock { palette: Palette, options: List<Options> }

pub fn Stock.new(records: Records, job: Job, edit effort: Effort) -> Stock {
  spares =
    List.filled_by(job.scanned.size, place => best_of_each_kind(records, job, place, edit effort))
  var shades = Set.of(job.scanned.map(bundle => bundle.shade))
  for kinds in spares {
    for spare in kinds { shades.add(spare.shade) }
  }

  effort.spend(shades.size, shades.size / 2 * steps_per_lookup)
  palette = Palette(records.approvals, job.scanned.map(bundle => bundle.panel), shades.keys())
  scanned = job.scanned.map(bundle => palette.swatch_of(bundle))
  options = List.filled_by(job.scanned.size, place => {
    effort.spend(spares[place].size, scanned.size + 4 * steps_per_lookup)
    usable = spares[place].filter_map(spare => option_for(job, palette, scanned, place, spare))
    Options(usable, edit effort)
  })

  Stock { palette, options }
}

fn Options.new(take unsorted: List<Option>, edit effort: Effort) -> Options {
  unsorted.sort_by(option => option.rank())
  var options = Options {}
  for option in take unsorted { options.add(Frozen.of(option), edit effort) }
  options
}

// Lower is better, by the same order as for whole plans.
fn Option.rank(self) -> (Int, Bool, Int) { (@spare.pieces, @changes_side, @spare.number) }

// The option mustn't be better than any that was added before.
fn Options.add(edit self, take option: Frozen<Option>, edit effort: Effort) {
  if option.spare.layers is some(layers) {
    if not @by_layers.has(layers) { @by_layers[layers] = @recut }
    add_unless_alike(edit @by_layers[layers], option, edit effort)
  } else {
    for _, edit options in @by_layers { add_unless_alike(edit options, option, edit effort) }
    @recut.push(option)
  }

  @all.push(option)
}

fn add_unless_alike(
  edit options: List<Frozen<Option>>,
  take option: Frozen<Option>,
  edit effort: Effort,
) {
  effort.spend(options.size + 1, 4)
  is_new = options.all(
    other => other.spare.shade != option.spare.shade or other.spare.side != option.spare.side
  )
  if is_new { options.push(option) }
}

// Returns the options that are worth trying once a plan's other spares have these layers.
pub fn Options.going_with(self, layers: Layers?) -> [Frozen<Option>] {
  from self

  wanted = layers else return @all
  if @by_layers.get(wanted) is some(options) { options } else { @recut }
}

// Spares of one kind, on one shelf, go with just the same bundles.
data Kind { side: Side?, layers: Layers?, shade: Str }

// Of each kind, a best plan can only use the smallest spare that holds enough.
fn best_of_each_kind(
  records: Records,
  job: Job,
  place: Place,
  edit effort: Effort,
) -> List<read Bundle> {
  from records

  if not job.may_pull(place) { return [] }

  pulled = job.scanned[place]
  anchor = job.scanned[job.anchor]
  shelf = Shelf { style: anchor.style, size: anchor.size, panel: pulled.panel }
  needs_a_side = job.needs_a_side(pulled)
  in_scan = Set.of(job.scanned.map(bundle => bundle.number))
  var best = Map<Kind, read Bundle>()
  for spare in records.spares_on(shelf) {
    effort.spend(steps_per_lookup)
    if spare.pieces < anchor.pieces or (spare.side is not none) != needs_a_side { continue }
    if in_scan.has(spare.number) { continue }
    if rules.clash_between(records.approvals, spare, anchor) is not none { continue }

    kind = Kind { side: spare.side, layers: spare.layers, shade: spare.shade }
    if best.get(kind) is some(other)
        and (other.pieces, other.number) < (spare.pieces, spare.number) {
      continue
    }

    best[kind] = spare
  }

  best.values()
}

// Returns none if the spare clashes with too many bundles, or with one that has to stay.
fn option_for(
  job: Job,
  palette: Palette,
  scanned: [Swatch],
  place: Place,
  spare: Bundle,
) -> Option? {
  swatch = palette.swatch_of(spare)
  var rivals = List<Place>()
  for other, bundle in scanned {
    if other == place or palette.agree(swatch, bundle) { continue }
    if rivals.size + 1 == max_swaps or not job.may_pull(other) { return none }
    rivals.push(other)
  }

  Option { spare: swatch, changes_side: spare.side != job.scanned[place].side, rivals }
}
