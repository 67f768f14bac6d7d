// Starts that fail, and starts that have to wait for a file.
import tasks
import server/scenarios { checkpoint, run_command, set_disk_fault, wait }
import ./factories {
  check_sleeves, example_bundles, example_shades, navy_c_held, navy_shades, sleeves_held,
  tee_bundles, tee_shades, with_example,
}
import ./helpers {
  ask, before_start, replace_file, replies_to, run_server, save, start_server, stop, write_slowly,
}

with scenarios

// ## Starts that fail

test "the server doesn't start on bad records" {
  before_start("{tee_bundles}1,tee,m,body,,1,20,a,20,\n", tee_shades, () => {
    result = run_server()
    expect result.exit_code == 2
    expect result.stderr.contains("bundles.csv: line 5: bundle 1 is listed twice")
  })
}

test "the server doesn't start without --records" {
  before_start(example_bundles, example_shades, () => {
    expect run_command("--listen 127.0.0.1:8090").exit_code == 2
  })
}

test "the server doesn't start on a file that's missing or isn't UTF-8, and says which" {
  (before, after) = example_bundles.cut_text("ody")
  latin_1: List<u8>? = concat([before, [0xe2], "dy", after else ""])
  (name, contents, problem) = each(("shades", none, ""), ("bundles", latin_1, "isn't UTF-8 text"))
  before_start(example_bundles, example_shades, () => {
    save(name, contents)
    result = run_server()
    expect result.exit_code == 2
    expect result.stderr.contains("{name}.csv") and result.stderr.contains(problem)
  })
}

test "the server doesn't start on a port that another is using" {
  with_example(() => { expect run_server().exit_code == 1 })
}

// ## A start during a save

// The file's first line, then some rows that don't matter, and then those that do.
fn parts_of(name: Str, filler_count: Size) -> List<Text> {
  (whole, filler) = if name == "shades" {
    (navy_c_held, ",GREY-X,")
  } else {
    (example_bundles, ",tee,m,back,,1,20,a,20,")
  }

  (header, rest) = whole.cut('\n')
  ["{header}\n"] + List.filled_by(filler_count, at => "{at}{filler}\n") + ["{rest else ""}"]
}

test "a server that's started during a save answers only from the finished file" {
  (name, request, reply) = each(
    ("shades", check_sleeves, sleeves_held),
    ("bundles", "CHECK #b 1001 1002 1003 1004", "GO #b garments=20\n"),
  )
  before_start(example_bundles, navy_c_held, () => {
    _ = tasks.all(
      () => write_slowly(name, parts_of(name, 50), 100ms),
      () => {
        wait(500ms)
        server = start_server()
        expect replies_to(request, 8s) == [reply]
        expect server.stderr().contains("waiting")
        stop(server)
      },
    )
  })
}

type ShortPause = Int where 1 <= it <= 9  // in tenths of a second
type StartTime = Int where 0 <= it <= 30  // likewise

// The text in so many parts, each of which ends at a line break or anywhere.
fn cut_up(parts: [Text], is_by_line: Bool) -> List<Text> {
  if is_by_line { return copy parts }
  whole = parts.join("")
  whole.bytes.chunks(whole.size.ceil_div(parts.size)).map(bytes => bytes.utf8_lossy())
}

test "whenever it's started, and however slowly each file is saved, a held shade gets no go-ahead" (
  pauses: [ShortPause?; 2],
  start_time: StartTime,
  is_by_line: Bool,
) {
  before_start(example_bundles, navy_c_held, () => {
    _ = tasks.map_index(3, at => {
      if ["shades", "bundles"].get(at) is some(name) {
        pause = pauses[at] else return

        // The saves last from 3 to 4 seconds.
        write_slowly(name, cut_up(parts_of(name, 30 / pause), is_by_line), 100ms * pause)
      } else {
        wait(100ms * start_time)
        server = start_server()
        expect replies_to(check_sleeves, 7s - 100ms * start_time) == [sleeves_held]
        stop(server)
      }
    })
  })
}

test "a start gives up on a file that's still being written after 30 seconds, and says which" {
  name = each("shades", "bundles")
  before_start(example_bundles, navy_c_held, () => {
    _ = tasks.all(
      () => write_slowly(name, parts_of(name, 70), 500ms),
      () => {
        wait(100ms)
        server = start_server()
        expect server.wait_for_exit(29.5s) is none
        expect server.wait_for_exit(2s) == 2 and server.stdout() == ""
        expect server.stderr().lines() == [
          "waiting for {name}.csv, which is still being written",
          "--records: after 30s, {name}.csv is still being written",
        ]
      },
    )
  })
}

test "files that are renamed into place, at any pace, don't keep the server from starting" {
  pause = each(50ms, 300ms, 1s)
  before_start(example_bundles, navy_c_held, () => {
    server = start_server()
    until = checkpoint().at + 2_000
    while checkpoint().at < until {
      replace_file("bundles", example_bundles)
      replace_file("shades", navy_c_held)
      wait(pause)
    }

    expect ask(check_sleeves) == sleeves_held and not server.stderr().contains("waiting")
    stop(server)
  })
}

test "a file that's renamed into place after the start has read it is still taken up" {
  before_start(example_bundles, navy_shades, () => {
    server = start_server()
    wait(500ms)
    replace_file("shades", navy_c_held)
    wait(3s)
    expect ask(check_sleeves) == sleeves_held
    stop(server)
  })
}

// ## Signals during the start

test "a SIGHUP while the records are first being read doesn't end the server" {
  before_start(tee_bundles, tee_shades, () => {
    set_disk_fault(:stalled("records"))
    server = start_server()
    wait(1s)
    server.signal(:hup)
    set_disk_fault(:ok)
    wait(2s)
    expect server.exit_code() is none
    expect ask("CHECK #a 1 2 3") == "GO #a garments=19\n"
    stop(server)
  })
}

test "a SIGHUP during the start doesn't vouch for a save that begins after it" {
  before_start(example_bundles, navy_c_held, () => {
    server = start_server()
    wait(200ms)
    server.signal(:hup)
    wait(200ms)
    save("shades", none)
    _ = tasks.all(
      () => write_slowly("shades", parts_of("shades", 30), 100ms),
      () => { expect replies_to(check_sleeves, 6s) == [sleeves_held] },
    )
    stop(server)
  })
}

test "a signal stops a server that's waiting to start" {
  before_start(example_bundles, navy_c_held, () => {
    _ = tasks.all(
      () => write_slowly("shades", parts_of("shades", 10), 500ms),
      () => {
        wait(100ms)
        server = start_server()
        expect server.wait_for_exit(2s) is none
        server.signal(:term)
        expect server.wait_for_exit(100ms) is not none
      },
    )
  })
}
