import ./samples { records_of }

const rows = """
  1,tee,m,front,,1,20,a,20,no
  2,tee,m,sleeve,left,1,20,x,20,no
  3,tee,m,sleeve,right,1,20,x,20,no
  4,tee,m,sleeve,left,1,20,a,20,no
  5,tee,m,sleeve,left,,,a,20,yes
  6,tee,m,sleeve,right,,,a,25,yes
  7,tee,m,sleeve,left,,,a,19,yes
  8,tee,m,front,,,,a,20,yes
  """

fn accepts(swaps: [(Int, Int)], garments: Size = 20, sewn_in: Int = 1) -> Bool {
  plan = Plan { swaps: swaps.map(((pulled, spare)) => Swap { pulled, spare }), garments }
  is_sound(records_of(rows), MarkedScan([1, 2, 3], [sewn_in]), plan)
}

test "the last check accepts a plan, and refuses one that breaks a rule" {
  expect accepts([(2, 5), (3, 6)])
  expect not accepts([(2, 5)])
  expect not accepts([(3, 6), (2, 5)])
  expect not accepts([(2, 5), (3, 5)])
  expect not accepts([(2, 4), (3, 6)])
  expect not accepts([(2, 7), (3, 6)], garments: each(19, 20))
  expect not accepts([(2, 5), (3, 6)], garments: each(19, 21))
  expect not accepts([(2, 5), (3, 6)], sewn_in: 3)
  expect not accepts([(1, 8), (2, 5), (3, 6)], sewn_in: 0)
}
