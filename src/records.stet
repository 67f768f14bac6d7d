// The cutting records, as they're kept in memory.
import ./bundles { Bundle, Name, Number }
import ./promises
import ./shades { ShadeRules }

// Spares are indexed by these, so that a search doesn't read the whole factory's stock.
pub data Shelf { style: Name, size: Name, panel: Name }

pub type Records {
  pub readonly shade_rules: ShadeRules,
  pub readonly bundles: Map<Number, Bundle> = Map(),
  spares: Map<Shelf, List<Bundle>> = Map(),
}
  claim every number, bundle in @bundles { bundle.number == number }

  // The index has every spare once, and nothing else.
  claim every _, spares in @spares { promises.are_distinct(spares) }
  claim every shelf, spares in @spares {
    every spare in spares {
      spare.is_spare and shelf_of(spare) == shelf and @bundles.get(spare.number) == spare
    }
  }
  claim every _, bundle in @bundles {
    if bundle.is_spare {
      @spares.get(shelf_of(bundle)) is some(spares) and spares.has(bundle)
    }
  }

pub fn Records.new(take shade_rules: ShadeRules) -> Records { Records { shade_rules } }

// Returns false, and changes nothing, if another bundle has that number.
pub fn Records.add(edit self, bundle: Bundle) -> Bool {
  claim result == not (old @bundles).has(bundle.number)
  claim every number: Number {
    @bundles.get(number)
      == if result and number == bundle.number { bundle } else { (old @bundles).get(number) }
  }

  if @bundles.has(bundle.number) { return false }
  @bundles[bundle.number] = bundle
  if bundle.is_spare { @spares.get_or_insert(shelf_of(bundle), []).push(bundle) }
  true
}

pub fn Records.spares_on(self, shelf: Shelf) -> [Bundle] {
  from self

  claim promises.are_distinct(result)
  claim every spare in result {
    spare.is_spare and shelf_of(spare) == shelf and @bundles.get(spare.number) == spare
  }

  claim every _, bundle in @bundles {
    if bundle.is_spare and shelf_of(bundle) == shelf { result.has(bundle) }
  }

  if @spares.get(shelf) is some(spares) { spares } else { [] }
}

fn shelf_of(bundle: Bundle) -> Shelf {
  Shelf { style: bundle.style, size: bundle.size, panel: bundle.panel }
}
