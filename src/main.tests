// These tests run the real main on a simulated network, disk and clock.
import tasks
import server/scenarios {
  checkpoint, reload_config, remove_file, run_command, send_sigterm, udp_connect_to, wait,
  write_bytes, write_file,
}

with scenarios

const bundles_csv = """
  bundle,style,size,panel,side,first_layer,last_layer,shade,pieces,spare
  1,tee,m,body,,1,20,a,20,
  2,tee,m,sleeve,left,1,20,a,19,
  3,tee,m,sleeve,right,1,20,a,20,

  """

const shades_csv = "shade,approved_with\na,b\n"

fn with_server(scene: fn()) {
  scenarios.run(
    main,
    settings: ["--listen", "127.0.0.1:8090", "--records", "records"],
    files: [("records/bundles.csv", bundles_csv), ("records/shades.csv", shades_csv)],
    scene,
  )
}

// Sends one datagram, and returns the reply, which is empty if none came.
fn ask(request: [u8], station: Str = "station") -> Text {
  udp_connect_to(station, 8090)
  write_bytes(station, request, 1s).bytes().utf8_lossy()
}

test "a station gets a go-ahead, or the number that's wrong" {
  with_server(() => {
    expect ask("CHECK #a 1 2 3\r\n") == "GO #a garments=19\n"
    expect ask("CHECK #b 1 2 77") == "STOP #b bundle=77 reason=unknown spares=none\n"
    expect ask("CHECK #c 1 01") == "STOP #c bundle=1 reason=scanned_twice spares=none\n"
  })
}

test "a garbled request gets an error, and the next one is served" {
  with_server(() => {
    expect ask("CHECK") == "ERROR # reason=bad_tag\n"
    expect ask("CHECK 1 2 3") == "ERROR # reason=bad_tag\n"
    expect ask("CHECK #{"t".repeat(33)} 1 2 3") == "ERROR # reason=bad_tag\n"
    expect ask("CHECK #a 1") == "ERROR #a reason=too_few_bundles\n"
    expect ask("CHECK #a{" 1".repeat(65)}") == "ERROR #a reason=too_many_bundles\n"
    expect ask("CHECK #a 1 2 3x") == "ERROR #a reason=bad_number\n"
    expect ask(concat(["CHECK #a 1 2 3", [0xff]])) == "ERROR #a reason=bad_number\n"
    expect ask("CHECK #a 1 2 3") == "GO #a garments=19\n"
  })
}

test "a datagram that isn't a request gets no reply" {
  with_server(() => {
    for stray in ["GO #a garments=19\n", "ERROR # reason=bad_tag\n", "\0\u{1}\0\0", " "] {
      expect ask(stray) == ""
    }
  })
}

test "the server doesn't start on bad records" {
  scenarios.run(main, autostart: false, () => {
    write_file("records/bundles.csv", "{bundles_csv}1,tee,m,body,,1,20,a,20,\n")
    write_file("records/shades.csv", shades_csv)
    result = run_command("--listen 127.0.0.1:8090 --records records")
    expect result.exit_code == 2
    expect result.stderr.contains("bundles.csv: line 5: bundle 1 is listed twice")
  })
}

test "a shutdown is prompt and clean" {
  with_server(() => {
    since = checkpoint()
    send_sigterm()
    expect since.exit_codes() == [0] and checkpoint().at - since.at < 1000
  })
}

const new_sleeve = "4,tee,m,sleeve,right,1,20,c,20,\n"

test "new bundles and approvals are taken up without a restart" {
  with_server(() => {
    write_file("records/bundles.csv", "{bundles_csv}{new_sleeve}")
    wait(5s)
    expect ask("CHECK #a 1 2 4") == "STOP #a bundle=4 reason=shade with=1 spares=none\n"

    reload_config([("records/shades.csv", "{shades_csv}a,c\n")])
    wait(100ms)
    expect ask("CHECK #b 1 2 4") == "GO #b garments=19\n"

    write_file("records/shades.csv", shades_csv)
    wait(5s)
    expect ask("CHECK #c 1 2 4") == "STOP #c bundle=4 reason=shade with=1 spares=none\n"
  })
}

test "a broken file is logged, and none of the new records are used until it's mended" {
  with_server(() => {
    since = checkpoint()
    write_file("records/bundles.csv", "{bundles_csv}{new_sleeve}")
    write_file("records/shades.csv", "{shades_csv}a,c\nb,\n")
    wait(5s)
    expect since.was_logged("shades.csv: line 4: approved_with is blank")
    expect ask("CHECK #a 1 2 3") == "GO #a garments=19\n"
    expect ask("CHECK #b 1 2 4") == "STOP #b bundle=4 reason=unknown spares=none\n"

    remove_file("records/shades.csv")
    wait(5s)
    expect ask("CHECK #c 1 2 3") == "GO #c garments=19\n"

    write_file("records/shades.csv", "{shades_csv}a,c\n")
    wait(5s)
    expect ask("CHECK #d 1 2 4") == "GO #d garments=19\n"
  })
}

// The new sleeve comes with its approval, so a clash of shades would mean a mix of old and new.
test "stations that ask during a reload each get their own answer, from one set of records" {
  with_server(() => {
    simulate(only: [], () => {
      _ = tasks.map_index(4, i => {
        if i == 0 {
          reload_config([
            ("records/bundles.csv", "{bundles_csv}{new_sleeve}"),
            ("records/shades.csv", "{shades_csv}a,c\n"),
          ])
        }

        reply = ask("CHECK #s{i} 1 2 4", station: "station-{i}")
        expect reply == "STOP #s{i} bundle=4 reason=unknown spares=none\n"
          or reply == "GO #s{i} garments=19\n"
      })
    })

    expect ask("CHECK #z 1 2 4") == "GO #z garments=19\n"
  })
}
