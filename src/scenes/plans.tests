// REPLACE, as a station sees it. Plans that involve a hold are in holds.tests.
import tasks
import server/scenarios
import ./factories { example_bundles, example_shades, with_example }
import ./helpers { ask, change, with_server }

with scenarios

const polo_rows = """
  2001,POLO,M,front,,1,20,RED-A,20,no
  2002,POLO,M,back,,1,20,RED-A,20,no
  2003,POLO,M,sleeve,left,1,20,RED-X,20,no
  2004,POLO,M,sleeve,right,1,20,RED-X,20,no
  2005,POLO,M,collar,,1,20,RED-A,20,no
  2006,POLO,M,collar,,1,20,RED-X,20,no
  2007,POLO,M,sleeve,left,1,20,RED-A,20,no
  2008,POLO,M,back,,1,20,RED-X,12,no
  2009,POLO,M,pocket,,1,20,RED-A,0,no
  8001,POLO,M,sleeve,right,,,RED-B,20,yes
  8002,POLO,M,sleeve,left,,,RED-B,22,yes
  8003,POLO,M,sleeve,left,,,RED-C,20,yes
  8004,POLO,M,sleeve,right,,,RED-A,19,yes
  8005,POLO,M,collar,,,,RED-C,20,yes
  8006,POLO,M,collar,,,,RED-A,30,yes
  8007,POLO,M,front,,,,RED-X,25,yes
  8008,POLO,M,back,,,,RED-X,25,yes
  8009,POLO,M,back,,1,20,RED-A,40,yes
  8010,POLO,M,pocket,,,,RED-A,20,yes
  8011,POLO,M,pocket,,,,RED-B,20,yes

  """

fn with_polos(scene: fn()) {
  with_server("{example_bundles}{polo_rows}", "{example_shades}RED-A,RED-B\nRED-A,RED-C\n", scene)
}

test "the pair of sleeves in README.md is swapped as it shows" {
  with_example(() => {
    expect ask("CHECK #5 1101 1102 1103 1104")
      == "STOP #5 bundle=1104 reason=shade with=1102 spares=none\n"
    expect ask("REPLACE #6 *1101 1102 1103 1104")
      == "SWAP #6 swaps=1102:8101,1103:8102 garments=20\n"
    expect ask("CHECK #7 1101 8101 8102 1104") == "GO #7 garments=20\n"
  })
}

test "both sleeves are swapped at once, for a pair that agrees and holds enough" {
  with_polos(() => {
    expect ask("CHECK #a 2001 2002 2003 2004 2005")
      == "STOP #a bundle=2004 reason=shade with=2001 spares=none\n"
    expect ask("REPLACE #b 2001 2002 2003 2004 2005")
      == "SWAP #b swaps=2003:8002,2004:8001 garments=20\n"
    expect ask("CHECK #c 2001 2002 8002 8001 2005") == "GO #c garments=20\n"
  })
}

test "the fewest bundles are pulled, and none that's sewn in" {
  with_polos(() => {
    expect ask("REPLACE #d 2001 2002 2003 2004 2006")
      == "SWAP #d swaps=2001:8007,2002:8008 garments=20\n"
    expect ask("REPLACE #e 2006 2004 2003 2002 *2001")
      == "SWAP #e swaps=2003:8002,2004:8001,2006:8006 garments=20\n"
    expect ask("REPLACE #f *2001 2002 *2003 2004") == "SWAP #f swaps=none\n"
  })
}

test "a collar that matches the body goes too if it would clash with the new sleeves" {
  with_polos(() => {
    expect ask("REPLACE #g 2001 2002 2003 2004 8005")
      == "SWAP #g swaps=2003:8002,2004:8001,8005:8006 garments=20\n"
  })
}

test "the most garments win, and then the fewest pieces" {
  with_polos(() => {
    expect ask("REPLACE #h 2001 2008") == "SWAP #h swaps=2008:8009 garments=20\n"
    expect ask("REPLACE #i 2001 *2008") == "SWAP #i swaps=2001:8007 garments=12\n"
    expect ask("REPLACE #j 2001 2002 2003 2004")
      == "SWAP #j swaps=2003:8002,2004:8001 garments=20\n"
  })
}

test "a second left is swapped for a right, but no swap adds a missing bundle" {
  with_polos(() => {
    expect ask("REPLACE #k 2001 2007 2003") == "SWAP #k swaps=2003:8001 garments=20\n"
    expect ask("REPLACE #l 2001 2003") == "SWAP #l swaps=none\n"
  })
}

test "a plan may have four swaps, but not five" {
  with_polos(() => {
    expect ask("REPLACE #m *2001 2002 2003 2004 2006 2009")
      == "SWAP #m swaps=2003:8002,2004:8001,2006:8006,2009:8010 garments=20\n"
    expect ask("REPLACE #n *2001 2008 2003 2004 2006 2009") == "SWAP #n swaps=none\n"
  })
}

test "a REPLACE with nothing to swap, or a misread one, gets no plan" {
  with_polos(() => {
    expect ask("REPLACE #o *2001 2002 2005") == "GO #o garments=20\n"
    expect ask("REPLACE #p 2001 *2001") == "STOP #p bundle=2001 reason=scanned_twice spares=none\n"
    expect ask("REPLACE #q 2001 *7") == "STOP #q bundle=7 reason=unknown spares=none\n"
    expect ask("REPLACE #r 2001 **2002") == "ERROR #r reason=bad_number\n"
    expect ask("CHECK #s *2001 2002") == "ERROR #s reason=bad_number\n"
  })
}

test "a spare that a broken file withdraws is in no plan" {
  with_polos(() => {
    change(
      "bundles",
      example_bundles + polo_rows.replace("8001,POLO,M,sleeve,right,,,RED-B,20,yes", "8001,oops"),
    )
    expect ask("REPLACE #t 2001 2002 2003 2004 2005") == "SWAP #t swaps=none\n"
    expect ask("REPLACE #u 2001 2002 2003 2004")
      == "SWAP #u swaps=2001:8007,2002:8008 garments=20\n"
  })
}

test "stations that ask for plans at once each get their own, and nothing is reserved" {
  with_polos(() => {
    simulate(only: [], () => {
      _ = tasks.map_index(4, i => {
        (star, swaps) = if i % 2 == 0 {
          ("", "2001:8007,2002:8008")
        } else {
          ("*", "2003:8002,2004:8001,2006:8006")
        }

        reply = ask("REPLACE #s{i} {star}2001 2002 2003 2004 2006", station: "station-{i}")
        expect reply == "SWAP #s{i} swaps={swaps} garments=20\n"
      })
    })
  })
}
