// The approvals among a few shades, as a table. A search compares shades millions of times, which
// is too often to look up their names.
import ./bundles { Bundle, Name }
import ./rules
import ./shades { Approvals }

// Each shade's row has an entry for itself and for each shade before it.
pub type Palette { ids: Map<Name, Size>, rows: List<List<Bool>> }

// A bundle, with its shade's id in a palette.
pub data Swatch { bundle: read Bundle, shade: Size }

pub fn Palette.new(approvals: Approvals, shades: Set<Name>) -> Palette {
  names = shades.keys()
  var ids = Map<Name, Size>(), rows = List<List<Bool>>()
  for id, name in names {
    ids[name] = id
    rows.push(names[..id + 1].map(other => approvals.allows(name, other)))
  }

  Palette { ids, rows }
}

pub fn Palette.swatch_of(self, bundle: Bundle) -> Swatch {
  from bundle

  Swatch { bundle, shade: @ids[bundle.shade] }
}

// Whether two bundles of the same style and size may be in one garment.
pub fn Palette.agree(self, a: Swatch, b: Swatch) -> Bool {
  @rows[max(a.shade, b.shade)][min(a.shade, b.shade)]
    and (a.bundle.layers is none or b.bundle.layers is none or a.bundle.layers == b.bundle.layers)
    and (a.bundle.panel != b.bundle.panel or rules.is_pair(a.bundle, b.bundle))
}
