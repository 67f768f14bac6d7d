import ./samples { records_of }

// Swapping the back makes 20 garments and swapping the front only 12, though with a smaller spare.
const rows = """
  1,tee,m,front,,1,20,a,20,no
  2,tee,m,back,,1,20,x,12,no
  8,tee,m,front,,,,x,12,yes
  9,tee,m,back,,1,20,a,40,yes
  """

test "wherever a search runs out of steps, it gives up and doesn't guess" {
  records = records_of(rows)
  scanned = [records.bundles[1], records.bundles[2]]
  var outcomes = List<Text>()
  for steps in 0..1000 {
    plan = best(records, scanned, [], steps) catch _ {
      outcomes.push("too hard")
      continue
    }

    expect plan == Plan { swaps: [Swap { pulled: 2, spare: 9 }], garments: 20 }
    outcomes.push("the best")
  }

  outcomes.dedup()
  expect outcomes == ["too hard", "the best"]
}
