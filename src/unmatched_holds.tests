import ./samples { bundles_header }
import ./sheets { ShadeRow, Spelling, shades_csv_of }

test "a hold is unmatched exactly when no bundle has its shade, however either is typed" (
  entries: List<ShadeRow>,
  in_stock: [Spelling; 3],
) {
  rows = List.filled_by(3, at => "{at},tee,m,back,,1,20,{in_stock[at].typed},{at},\n").join("")
  shades_csv = shades_csv_of(entries, [0, 1, 2])
  var expected = List<Int>()
  for at, entry in entries {
    if entry.partner is none and in_stock.all(it => it.meant != entry.shade.meant) {
      expected.push(at + 2)
    }
  }

  parsed = sheets.parse("{bundles_header}{rows}", shades_csv)
  found = find(parsed.holds, parsed.records)
  expect found.map(hold => hold.line) == expected
}
