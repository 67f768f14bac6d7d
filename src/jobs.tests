import ./samples { records_of }

// Scans these rows, in which no two shades are approved. Returns each opening as the number of
// garments and the bundles that it pulls.
fn openings_of(rows: [Str], sewn_in: [Number] = []) -> List<Text> {
  records = records_of(rows.join("\n"))
  var found = List<Text>()
  for job in jobs_for(records.bundles.values(), sewn_in) {
    for pulled in job.openings(records) {
      numbers = pulled.map(place => job.scanned[place].number).sorted()
      found.push("{job.garments()}: {numbers}")
    }
  }

  found
}

test "either end of a clash may go, unless it's sewn in, but not both" {
  rows: [Str; 2] = ["1,tee,m,front,,1,20,a,20,", "2,tee,m,back,,1,20,b,12,"]
  expect openings_of(rows) == ["20: [2]", "12: [1]"]
  expect openings_of(rows, sewn_in: [2]) == ["12: [1]"]
  expect openings_of(rows, sewn_in: [1, 2]).is_empty()
}

test "an empty bundle has to go, and pulling the next smallest too would make more garments" {
  rows: [Str; 3] = [
    "1,tee,m,front,,1,20,a,20,", "2,tee,m,back,,1,20,a,0,", "3,tee,m,collar,,1,20,a,5,",
  ]
  expect openings_of(rows) == ["20: [2, 3]", "5: [2]"]
}

test "a lone left has to go, and so does a bundle with no side beside a left" {
  expect openings_of(["1,tee,m,front,,1,20,a,9,", "2,tee,m,sleeve,left,1,20,a,20,"]) == ["9: [2]"]
  expect openings_of(["1,tee,m,sleeve,left,1,20,a,9,", "2,tee,m,sleeve,,1,20,a,20,"]) == ["9: [2]"]
}

test "four bundles may go, but not five" {
  count = each(4, 5)
  rows = List.filled_by(6, i => "{i},tee,m,panel-{i},,1,20,a,{if i < count { 0 } else { 20 }},")
  found = openings_of(rows.map(row => row[..]))
  expect found == if count == 4 { ["20: [0, 1, 2, 3]"] } else { [] }
}
