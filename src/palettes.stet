// A search compares bundles millions of times, which is too often to look up their names. So it
// numbers the panels and the shades that it may meet, and keeps their approvals in a table.
import ./bundles { Bundle, Layers, Name, Number, Side }
import ./shades { Approvals }

// Each shade's row in `approved` has an entry for itself and for each shade before it.
pub type Palette {
  pub readonly panels: List<Name>,
  pub readonly shades: Map<Name, Size>,
  approved: List<List<Bool>>,
}
  claim every _, id in @shades { id < @approved.size }
  claim every id, row in @approved { row.size == id + 1 }

// A bundle whose panel and shade are numbered by a palette.
pub data Swatch {
  number: Number,
  panel: Size,
  side: Side?,
  layers: Layers?,
  shade: Size,
  pieces: Size,
}

pub fn Palette.new(approvals: Approvals, take panels: List<Name>, shade_names: [Name]) -> Palette {
  claim result.panels == old panels
  claim every name in shade_names { result.shades.has(name) }

  var shades = Map<Name, Size>(), approved = List<List<Bool>>()
  for id, name in shade_names {
    shades[name] = id
    approved.push(shade_names[..id + 1].map(other => approvals.allows(name, other)))
  }

  Palette { panels, shades, approved }
}

pub spec fn Palette.covers(self, bundle: Bundle) -> Bool {
  @panels.has(bundle.panel) and @shades.has(bundle.shade)
}

pub spec fn Palette.has(self, swatch: Swatch) -> Bool { swatch.shade < @approved.size }

pub fn Palette.swatch_of(self, bundle: Bundle) -> Swatch {
  proved require @covers(bundle)

  claim @has(result)
  claim never panics

  Swatch {
    number: bundle.number,
    panel: @panels.find(bundle.panel) else panic("the palette has every scanned panel"),
    side: bundle.side,
    layers: bundle.layers,
    shade: @shades[bundle.shade],
    pieces: bundle.pieces,
  }
}

// Whether two bundles of the same style and size may be in one garment.
pub fn Palette.agree(self, a: Swatch, b: Swatch) -> Bool {
  proved require @has(a) and @has(b)

  claim never panics

  @approved[max(a.shade, b.shade)][min(a.shade, b.shade)]
    and (a.layers is none or b.layers is none or a.layers == b.layers)
    and (a.panel != b.panel or (a.side is not none and b.side is not none and a.side != b.side))
}
