import ./sheets

// Scans these rows, in which no two shades are approved. Returns each opening as the number of
// garments and the bundles that it pulls.
fn openings_of(rows: [Str], sewn_in: [Number] = []) -> List<Text> {
  header = "bundle,panel,side,shade,pieces,style,size,first_layer,last_layer,spare\n"
  csv = header + rows.map(row => "{row},tee,m,1,20,no\n").join("")
  records = sheets.parse(csv, "shade,approved_with\n")
  var found = List<Text>()
  for job in jobs_for(records.bundles.values(), sewn_in) {
    for pulled in job.openings(records) {
      numbers = pulled.map(place => job.scanned[place].number).sorted()
      found.push("{job.garments()}: {numbers}")
    }
  }

  found
}

test "either end of a clash may go, unless it's sewn in, but not both" {
  rows: [Str; 2] = ["1,front,,a,20", "2,back,,b,12"]
  expect openings_of(rows) == ["20: [2]", "12: [1]"]
  expect openings_of(rows, sewn_in: [2]) == ["12: [1]"]
  expect openings_of(rows, sewn_in: [1, 2]).is_empty()
}

test "an empty bundle has to go, and pulling the next smallest too would make more garments" {
  expect openings_of(["1,front,,a,20", "2,back,,a,0", "3,collar,,a,5"]) == ["20: [2, 3]", "5: [2]"]
}

test "a lone left has to go, and so does a bundle with no side beside a left" {
  expect openings_of(["1,front,,a,9", "2,sleeve,left,a,20"]) == ["9: [2]"]
  expect openings_of(["1,sleeve,left,a,9", "2,sleeve,,a,20"]) == ["9: [2]"]
}

test "four bundles may go, but not five" {
  count = each(4, 5)
  rows = List.filled_by(6, i => "{i},panel-{i},,a,{if i < count { 0 } else { 20 }}")
  found = openings_of(rows.map(row => row[..]))
  expect found == if count == 4 { ["20: [0, 1, 2, 3]"] } else { [] }
}
