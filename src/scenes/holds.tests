// Shades that are put on hold. How a name or a note is read is in reading.tests, and a start during
// a save is in starting.tests.
import tasks
import server/scenarios { becomes_true, checkpoint, reload_config, run_command, wait }
import ../samples { holds_header }
import ./factories {
  check_sleeves, example_bundles, example_shades, navy_c_held, navy_shades, sleeves_free,
  sleeves_held, with_example,
}
import ./helpers { ask, before_start, change, path_of, run_server, start_server, stop }

with scenarios

// No bundle is of this shade. Its hold stays in the file while the one on NAVY-C comes and goes.
const grey_hold = "GREY-Z,,yes\n"
const held_shades = "{holds_header}NAVY-A,NAVY-B,\nnavy-c ,,Yes\nNAVY-B,NAVY-C,no\n{grey_hold}"

const collar_on_hold = "STOP #a bundle=1014 reason=on_hold spares=9001\n"

// ## What a station is told

test "the hold in README.md works as it shows" {
  with_example(() => {
    change("shades", "{holds_header}NAVY-C,,yes\nNAVY-A,NAVY-B,\nNAVY-B,NAVY-C,\n")
    expect ask("CHECK #8 1002 1003 1014") == "STOP #8 bundle=1014 reason=on_hold spares=9001\n"
    expect ask("REPLACE #9 1002 1003 1014") == "SWAP #9 swaps=1014:9001 garments=20\n"
  })
}

test "a collar on hold is stopped though it's approved with the sleeves, and other shades go on" {
  with_example(held_shades, () => {
    expect ask("CHECK #a 1002 1003 1014") == "STOP #a bundle=1014 reason=on_hold spares=9001\n"
    expect ask("CHECK #b 1002 1003 9001") == "GO #b garments=20\n"
    expect ask("SPOILED #c x2 1002 1003 1014") == "STOP #c bundle=1014 reason=on_hold spares=9001\n"
    expect ask("CHECK #j 1001 1002 1003 1004") == "GO #j garments=20\n"
  })
}

test "a scan that's all in one shade on hold is stopped at its highest number" {
  with_example(held_shades, () => {
    expect ask("CHECK #d 1103 1102") == "STOP #d bundle=1103 reason=on_hold spares=none\n"
  })
}

test "a hold is reported before a clash, and after an unknown number" {
  with_example(held_shades, () => {
    expect ask("CHECK #e 1001 1002 1003 1014") == "STOP #e bundle=1014 reason=on_hold spares=9001\n"
    expect ask("CHECK #f 1014 7") == "STOP #f bundle=7 reason=unknown spares=none\n"
  })
}

test "a bundle on hold is swapped out, unless it's sewn in" {
  with_example(held_shades, () => {
    expect ask("REPLACE #g 1002 1003 1014") == "SWAP #g swaps=1014:9001 garments=20\n"
    expect ask("REPLACE #h 1002 1003 *1014") == "SWAP #h swaps=none\n"
    expect ask("REPLACE #i *1101 1102 1103 1104")
      == "SWAP #i swaps=1102:8101,1103:8102 garments=20\n"
  })
}

// ## Adding and lifting a hold

test "a hold is lifted and put back within seconds, and the shade's approvals are as they were" {
  with_example(held_shades, () => {
    change("shades", navy_shades + grey_hold)
    expect ask("CHECK #k 1002 1003 1014") == "GO #k garments=20\n"
    expect ask("CHECK #l 1001 1002 1003 1014")
      == "STOP #l bundle=1014 reason=shade with=1001 spares=9001\n"

    change("shades", held_shades)
    expect ask("CHECK #m 1002 1003 1014") == "STOP #m bundle=1014 reason=on_hold spares=9001\n"
  })
}

test "stations that ask as a hold comes in each get their own answer, from before it or after" {
  with_example(navy_shades + grey_hold, () => {
    simulate(only: [], () => {
      _ = tasks.map_index(4, i => {
        if i == 0 { reload_config([(path_of("shades"), held_shades)]) }
        reply = ask("REPLACE #s{i} 1002 1003 1014", station: "station-{i}")
        expect reply == "GO #s{i} garments=20\n"
          or reply == "SWAP #s{i} swaps=1014:9001 garments=20\n"
      })
    })

    expect ask("CHECK #a 1002 1003 1014") == collar_on_hold
  })
}

// ## While a file is broken

test "a new hold counts while either file is broken, and stays until both are mended" {
  (bundles, shades_ending) =
    each(("{example_bundles}oops\n", ""), ("", ""), (example_bundles, "oops\n"))
  lifted = navy_shades + grey_hold
  with_example(lifted, () => {
    change("bundles", bundles)
    change("shades", lifted + shades_ending)
    wait(100s)
    expect ask("CHECK #a 1002 1003 1014") == "GO #a garments=20\n"

    change("shades", held_shades + shades_ending)
    expect ask("CHECK #a 1002 1003 1014") == collar_on_hold
    expect ask("REPLACE #b 1002 1003 1014") == "SWAP #b swaps=1014:9001 garments=20\n"
    expect ask("CHECK #c 1001 1002 1003 1004") == "GO #c garments=20\n"

    change("shades", lifted + shades_ending)
    expect ask("CHECK #a 1002 1003 1014") == collar_on_hold

    change("bundles", example_bundles)
    change("shades", lifted)
    expect ask("CHECK #a 1002 1003 1014") == "GO #a garments=20\n"
  })
}

test "however shades.csv is broken, no hold is lifted" {
  broken: Text? = each(
    held_shades.replace("Yes", "Yse"),
    held_shades.replace("navy-c", "\"navy-c"),
    held_shades.replace(",hold", ""),
    held_shades.cut_text(",Yes").0,
    "{navy_shades}{grey_hold}oops\n",
    "{navy_shades}{grey_hold.trim_end()}",
    "",
    none,
  )
  with_example(held_shades, () => {
    change("shades", broken?.bytes)
    expect ask("CHECK #d 1103 1102") == "STOP #d bundle=1103 reason=on_hold spares=none\n"
    expect ask("CHECK #e 1002 1003") == "GO #e garments=20\n"
  })
}

test "a hold that's deleted while bundles.csv is broken is lifted once that's mended" {
  with_example(held_shades, () => {
    change("bundles", "{example_bundles}oops\n")
    change("shades", navy_shades + grey_hold)
    expect ask("CHECK #a 1002 1003 1014") == collar_on_hold

    change("bundles", example_bundles)
    expect ask("CHECK #a 1002 1003 1014") == "GO #a garments=20\n"
  })
}

test "a hold that's typed at the end counts, even if it's saved with no line break" {
  with_example(navy_shades + grey_hold, () => {
    change("shades", "{navy_shades}{grey_hold}NAVY-C,,yes")
    expect ask("CHECK #a 1002 1003 1014") == collar_on_hold
    expect ask("CHECK #b 1001 1002 1003 1004") == "GO #b garments=20\n"
  })
}

// ## Rows with a slip in them

test "the server doesn't start on a row that's neither a hold nor an approval" {
  row = each("NAVY-A,NAVY-B,yes", "NAVY-C,,no", "NAVY-C,,", "NAVY-C,,soon", ",,yes")
  before_start(example_bundles, "{holds_header}{row}\n", () => {
    result = run_server()
    expect result.exit_code == 2
    expect result.stderr.contains("shades.csv: line 2: ")
  })
}

test "a hold with a slip in it is logged, and stops just its shade until it's deleted" {
  (shades, row) = each(
    (navy_shades, "NAVY-C,,y"),
    (navy_shades, "NAVY-C,-,yes"),
    (navy_shades, "NAVY-C,,yes\u{a0}"),
    (navy_shades, "NAVY-C,,yes,failed wash, retest Monday"),
    (navy_shades, "NAVY-C,,yes,bled on a 2\" swatch"),
    (example_shades, "NAVY-C,,yes"),
  )
  with_example(shades, () => {
    since = checkpoint()
    change("shades", "{shades}{row}\n")
    expect ask(check_sleeves) == sleeves_held
    expect since.was_logged("line 4")
    expect ask("CHECK #b 1001 1002 1003 1004") == "GO #b garments=20\n"

    result = run_command("--listen 127.0.0.1:8091 --records records")
    expect result.exit_code == 2 and result.stderr.contains("line 4")

    change("shades", shades)
    expect ask(check_sleeves) == sleeves_free
  })
}

test "a hold with a slip in it keeps its shade's spares out of every list and plan" {
  with_example(() => {
    expect ask("SPOILED #e x2 1004 1001") == "SPARES #e bundle=1004 spares=9002,9001\n"

    change("shades", "{navy_shades}NAVY-B,,y\n")
    expect ask("SPOILED #e x2 1004 1001") == "SPARES #e bundle=1004 spares=9002\n"
    expect ask("REPLACE #f *1101 1102 1103 1104") == "SWAP #f swaps=none\n"
  })
}

test "any other slip is logged, and holds nothing" {
  row = each("NAVY-C,,", "NAVY-C,,no", "NAVY-C,NAVY-B,n", "NAVY-C,NAVY-B,,ok, by Lan")
  with_example(navy_shades, () => {
    since = checkpoint()
    change("shades", "{navy_shades}{row}\n")
    expect since.was_logged("line 4")
    expect ask(check_sleeves) == sleeves_free
  })
}

// ## Holds that match no bundle

const navy_c_missed = "shades.csv: line 4: the hold on \"NAVY C\" matches no bundle"

test "a hold that matches no bundle is logged at a reload, until it's corrected" {
  with_example(navy_shades, () => {
    wait(3s)
    since = checkpoint()
    change("shades", "{navy_shades}NAVY C,,yes\n")
    expect ask(check_sleeves) == sleeves_free
    expect since.log_lines().filter(line => line.contains("no bundle")) == [navy_c_missed]

    corrected = checkpoint()
    change("shades", navy_c_held)
    expect ask(check_sleeves) == sleeves_held
    expect corrected.was_logged("reload: 14 bundles") and not corrected.was_logged("no bundle")
  })
}

test "a hold that matches no bundle isn't logged while a file is broken" {
  with_example(() => {
    since = checkpoint()
    change("bundles", "{example_bundles}oops\n")
    change("shades", navy_shades + grey_hold)
    expect not since.was_logged("matches no bundle")

    change("bundles", example_bundles)
    expect since.was_logged("shades.csv: line 4: the hold on GREY-Z matches no bundle")
  })
}

test "a start logs the first 20 holds that match no bundle, counts the rest, and runs" {
  count = each(1, 20, 21, 50)
  rows = List.filled_by(count, at => "Đỏ {at},,yes\nnavy-c,,yes\n").join("")
  var expected = List.filled_by(
    min(count, 20),
    at => "shades.csv: line {4 + 2 * at}: the hold on \"Đỏ {at}\" matches no bundle",
  )
  if count > 20 {
    expected.push("shades.csv: holds that match no bundle: {count - 20} more")
  }

  before_start(example_bundles, "{navy_shades}{rows}", () => {
    server = start_server()
    expect becomes_true(3s, () => server.stdout().contains("listening"))
    expect server.stderr() == "{expected.join("\n")}\n"
    expect ask(check_sleeves) == sleeves_held
    stop(server)
  })
}
