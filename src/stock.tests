import ./samples { records_of, shades_header }

// Bundle 1 is the anchor, and a and c both go with b but not with each other.
const scanned_rows = """
  1,tee,m,front,,,,b,20,yes
  2,tee,m,back,,,,b,21,yes
  3,tee,m,sleeve,left,1,20,a,22,no
  4,tee,m,sleeve,right,1,20,a,23,no
  """

// Returns the options for a bundle, each as its spare and the bundles that it clashes with.
fn options_for(
  pulled: bundles.Number,
  spares: [Str],
  sewn_in: [bundles.Number] = [],
  layers: Layers? = none,
) -> List<Text> {
  records = records_of("{scanned_rows}\n{spares.join("\n")}", "{shades_header}a,b\nc,b\n")
  job = Job { scanned: records.bundles.values()[..4], sewn_in, anchor: 0 }
  var effort = Effort {}
  stock = Stock(records, job, edit effort)
  stock.options[pulled - 1].going_with(layers)
    .map(option => "{option.spare.number} {option.rivals.map(place => place + 1)}")
}

test "only the smallest spare of a kind that holds enough is an option" {
  spares: List<Str> = [
    "90,tee,m,back,,,,b,19,yes",
    "91,tee,m,back,,,,b,31,yes",
    "93,tee,m,back,,,,b,30,yes",
    "92,tee,m,back,,,,b,30,yes",
    "94,tee,m,back,,,,a,20,yes",
    "95,tee,m,back,left,,,a,20,yes",
    "96,tee,m,back,,,,unapproved,20,yes",
  ]
  expect options_for(2, each(spares, spares.reversed())) == ["94 []", "92 []"]
}

test "an option lists the bundles that would have to go too, and none of those is sewn in" {
  spares: List<Str> = [
    "90,tee,m,back,,,,c,20,yes",
    "91,tee,m,back,,1,20,a,20,yes",
    "92,tee,m,back,,2,20,a,20,yes",
    "93,tee,m,sleeve,right,,,a,20,yes",
  ]
  expect options_for(2, spares) == ["90 [3, 4]", "91 []", "92 [3, 4]"]
  expect options_for(3, spares) == ["93 [4]"]
  expect options_for(2, spares, sewn_in: [4]) == ["91 []"]
  expect options_for(2, spares, sewn_in: [2]).is_empty()
  expect options_for(2, spares, layers: Layers { first: 2, last: 20 }) == ["90 [3, 4]", "92 [3, 4]"]
}

test "once the layers are settled, only the better of a recut spare and a numbered one is tried" {
  spares: List<Str> = [
    "90,tee,m,back,,,,a,20,yes",
    "91,tee,m,back,,1,20,a,21,yes",
    "92,tee,m,back,,1,20,b,22,yes",
    "93,tee,m,back,,,,b,23,yes",
  ]
  expect options_for(2, spares) == ["90 []", "91 []", "92 []", "93 []"]
  expect options_for(2, spares, layers: bundles.Layers { first: 1, last: 20 }) == ["90 []", "92 []"]
  expect options_for(2, spares, layers: bundles.Layers { first: 2, last: 20 }) == ["90 []", "93 []"]
}
