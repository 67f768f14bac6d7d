// A search compares bundles millions of times, which is too often to look up their names. So it
// numbers the panels and the shades that it may meet, and keeps their approvals in a table.
import ./bundles { Bundle, Layers, Name, Number, Side }
import ./shades { Approvals }

// Each shade's row in `approved` has an entry for itself and for each shade before it.
pub type Palette { panels: List<Name>, shades: Map<Name, Size>, approved: List<List<Bool>> }

// A bundle whose panel and shade are numbered by a palette.
pub data Swatch {
  number: Number,
  panel: Size,
  side: Side?,
  layers: Layers?,
  shade: Size,
  pieces: Size,
}

pub fn Palette.new(approvals: Approvals, take panels: List<Name>, shade_names: [Name]) -> Palette {
  var shades = Map<Name, Size>(), approved = List<List<Bool>>()
  for id, name in shade_names {
    shades[name] = id
    approved.push(shade_names[..id + 1].map(other => approvals.allows(name, other)))
  }

  Palette { panels, shades, approved }
}

pub fn Palette.swatch_of(self, bundle: Bundle) -> Swatch {
  Swatch {
    number: bundle.number,
    panel: @panels.find(bundle.panel) else panic("the palette has every scanned panel"),
    side: bundle.side,
    layers: bundle.layers,
    shade: @shades[bundle.shade],
    pieces: bundle.pieces,
  }
}

// Whether two bundles of the same style and size may be in one garment.
pub fn Palette.agree(self, a: Swatch, b: Swatch) -> Bool {
  @approved[max(a.shade, b.shade)][min(a.shade, b.shade)]
    and (a.layers is none or b.layers is none or a.layers == b.layers)
    and (a.panel != b.panel or (a.side is not none and b.side is not none and a.side != b.side))
}
