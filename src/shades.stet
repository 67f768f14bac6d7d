// The pairs of shades that may be sewn into one garment, and the shades that mayn't be sewn at all.
import ./bundles { Name }

// Each approved pair is listed under just one of its shades. A hold isn't a clash, so it leaves the
// pairs alone.
pub type ShadeRules { partners: Map<Name, Set<Name>> = Map(), on_hold: Set<Name> = Set() }

pub fn ShadeRules.new() -> ShadeRules {
  // Until something is approved, a shade goes only with itself.
  claim every x: Name, y: Name { result.allows(x, y) == (x == y) }
  claim every x: Name { not result.is_on_hold(x) }

  ShadeRules {}
}

pub fn ShadeRules.approve(edit self, a: Name, b: Name) {
  // This allows the one pair, either way round, and nothing that might seem to follow from it.
  claim every x: Name, y: Name {
    @allows(x, y) == ((old self).allows(x, y) or (x == a and y == b) or (x == b and y == a))
  }

  claim every x: Name { @is_on_hold(x) == (old self).is_on_hold(x) }

  @partners.get_or_insert(a, Set()).add(b)
}

pub fn ShadeRules.hold(edit self, shade: Name) {
  // This stops the one shade, and none that's approved with it.
  claim every x: Name { @is_on_hold(x) == ((old self).is_on_hold(x) or x == shade) }
  claim every x: Name, y: Name { @allows(x, y) == (old self).allows(x, y) }

  @on_hold.add(shade)
}

// Keeps the pairs that both approve, and the holds that either has.
pub fn ShadeRules.tightened_by(self, other: ShadeRules) -> ShadeRules {
  claim every x: Name, y: Name {
    result.allows(x, y) == (@allows(x, y) and other.allows(x, y))
  }

  claim every x: Name {
    result.is_on_hold(x) == (@is_on_hold(x) or other.is_on_hold(x))
  }

  var kept = copy @partners
  for a, edit partners in kept { partners.retain(b => other.allows(a, b)) }
  ShadeRules { partners: kept, on_hold: @on_hold.union(other.on_hold) }
}

pub fn ShadeRules.allows(self, a: Name, b: Name) -> Bool { a == b or @lists(a, b) or @lists(b, a) }

// This is asked of every spare on a shelf, so it skips hashing the name when there are no holds.
pub fn ShadeRules.is_on_hold(self, shade: Name) -> Bool {
  not @on_hold.is_empty() and @on_hold.has(shade)
}

fn ShadeRules.lists(self, a: Name, b: Name) -> Bool { @partners.get(a) is some(set) and set.has(b) }
