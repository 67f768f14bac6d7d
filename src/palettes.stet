// A search compares bundles millions of times, which is too often to look up their names. So it
// numbers the panels and the shades that it may meet, and keeps their approvals in a table. The
// head of plans.stet has the whole search.
import ./bundles { Bundle, Layers, Name, Number, Side }
import ./promises { are_left_and_right }
import ./shades { ShadeRules }
import ./targets { Target }

// Each shade's row in `approved` has an entry for itself and for each shade before it.
pub type Palette {
  pub readonly panels: List<Name>,
  pub readonly shades: Map<Name, Size>,
  approved: List<List<Bool>>,
}
  claim every _, id in @shades { id < @approved.size }
  claim every id, row in @approved { row.size == id + 1 }

// A bundle whose panel and shade are numbered by a palette.
pub data Swatch {
  number: Number,
  panel: Size,
  side: Side?,
  layers: Layers?,
  shade: Size,
  pieces: Size,
}

pub fn Palette.new(
  shade_rules: ShadeRules,
  take panels: List<Name>,
  shade_names: [Name],
) -> Palette {
  claim result.panels == old panels
  claim every name in shade_names { result.shades.has(name) }
  claim every a: Name, b: Name {
    if shade_rules.allows(a, b) { result.may_allow(a, b) }
  }

  var shades = Map<Name, Size>(), approved = List<List<Bool>>()
  for id, name in shade_names {
    invariant approved.size == id
    invariant every known, at in shades { at < id and shade_names[at] == known }
    invariant every i, row in approved {
      row.size == i + 1 and every j, is_approved in row {
        is_approved == shade_rules.allows(shade_names[i], shade_names[j])
      }
    }

    shades[name] = id
    approved.push(shade_names[..id + 1].map(other => shade_rules.allows(name, other)))
  }

  Palette { panels, shades, approved }
}

pub spec fn Palette.covers(self, bundle: Bundle) -> Bool {
  @panels.has(bundle.panel) and @shades.has(bundle.shade)
}

pub spec fn Palette.has(self, swatch: Swatch) -> Bool { swatch.shade < @approved.size }

pub fn Palette.swatch_of(self, bundle: Bundle) -> Swatch {
  proved require @covers(bundle)

  claim @has(result) and @describes(result, bundle) and result.layers == bundle.layers
  claim never panics

  Swatch {
    number: bundle.number,
    panel: @panels.find(bundle.panel) else panic("the palette has every scanned panel"),
    side: bundle.side,
    layers: bundle.layers,
    shade: @shades[bundle.shade],
    pieces: bundle.pieces,
  }
}

// Whether two bundles of the same style and size may be in one garment.
pub fn Palette.agree(self, a: Swatch, b: Swatch) -> Bool {
  proved require @has(a) and @has(b)

  claim every target: Target, i: Size, j: Size {
    if @accepts(target) and @stands_in(a, target, i) and @stands_in(b, target, j) and i != j {
      result
    }
  }

  claim never panics

  @approved[max(a.shade, b.shade)][min(a.shade, b.shade)]
    and (a.layers is none or b.layers is none or a.layers == b.layers)
    and (a.panel != b.panel or (a.side is not none and b.side is not none and a.side != b.side))
}

// ## Terms for the proof that no plan is missed

pub spec fn Palette.describes(self, swatch: Swatch, bundle: Bundle) -> Bool {
  @panels.get(swatch.panel) == bundle.panel
    and swatch.side == bundle.side
    and @shades.get(bundle.shade) == swatch.shade
}

// Whether the swatch would go with the rest of the target, just as the bundle in that place does.
pub spec fn Palette.stands_in(self, swatch: Swatch, target: Target, place: Int) -> Bool {
  0 <= place < target.garment.size
    and @describes(swatch, target.garment[place])
    and target.allows(swatch.layers)
}

pub spec fn Palette.may_allow(self, a: Name, b: Name) -> Bool {
  if @shades.get(a) is some(i) and @shades.get(b) is some(j) {
    @approved[max(i, j)][min(i, j)]
  } else {
    true
  }
}

pub spec fn Palette.accepts(self, target: Target) -> Bool {
  every i, a in target.garment {
    every j, b in target.garment {
      i == j or (@may_allow(a.shade, b.shade) and (a.panel != b.panel or are_left_and_right(a, b)))
    }
  }
}
