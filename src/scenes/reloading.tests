// When a change to the files is taken up.
import file_details
import io
import tasks
import server/scenarios { checkpoint, main_host, reload_config, wait }
import ../samples { bundles_header, shades_header }
import ./factories { mixed_bundles, new_sleeve, tee_bundles, tee_shades, with_tees }
import ./helpers { ask, change, path_of, replace_file, save }

with scenarios

// Each version has a higher count, and has its own collar in place of the last one's.
fn bundles_at(version: Int) -> Text {
  "{tee_bundles}8,tee,m,front,,1,20,a,{version},\n9,tee,m,back,,1,20,b,{version},\n"
    + "{100 + version},tee,m,collar,,1,20,a,20,\n"
}

test "new bundles and approvals are taken up without a restart" {
  with_tees(() => {
    save("bundles", "{tee_bundles}{new_sleeve}")
    wait(5s)
    expect ask("CHECK #a 1 2 4") == "STOP #a bundle=4 reason=shade with=1 spares=none\n"

    reload_config([(path_of("shades"), "{tee_shades}a,c\n")])
    wait(100ms)
    expect ask("CHECK #b 1 2 4") == "GO #b garments=19\n"

    save("shades", tee_shades)
    wait(5s)
    expect ask("CHECK #c 1 2 4") == "STOP #c bundle=4 reason=shade with=1 spares=none\n"
  })
}

// The new sleeve comes with its approval, so a clash of shades would mean a mix of old and new.
test "stations that ask during a reload each get their own answer, from one set of records" {
  with_tees(() => {
    simulate(only: [], () => {
      _ = tasks.map_index(4, i => {
        if i == 0 {
          reload_config([
            (path_of("bundles"), "{tee_bundles}{new_sleeve}"),
            (path_of("shades"), "{tee_shades}a,c\n"),
          ])
        }

        reply = ask("CHECK #s{i} 1 2 4", station: "station-{i}")
        expect reply == "STOP #s{i} bundle=4 reason=unknown spares=none\n"
          or reply == "GO #s{i} garments=19\n"
      })
    })

    expect ask("CHECK #z 1 2 4") == "GO #z garments=19\n"
  })
}

test "good files are read once, and a broken one is tried again, less and less often" {
  with_tees(() => {
    wait(3s)
    since = checkpoint()
    wait(100s)
    expect not since.was_logged("reload")

    // The tries are 2, 4, 8, 16, 32, 60 and 60 seconds apart.
    change("shades", "")
    wait(200s)
    expect since.log_lines().count(line => line.contains("reload: failed")) == 8

    change("shades", tee_shades)
    mended = checkpoint()
    wait(100s)
    expect not mended.was_logged("reload")
  })
}

// ## Files that are written slowly

test "a file that's written slowly isn't taken for a whole one, and doesn't hold up a withdrawal" {
  with_tees(() => {
    change("bundles", mixed_bundles)
    save("shades", shades_header)
    var written: Text = bundles_header
    for number in 100..120 {
      written += "{number},tee,m,back,,1,20,a,20,\n"
      save("bundles", written)
      wait(400ms)
      expect ask("CHECK #a 1 2 3") == "GO #a garments=19\n"
    }

    expect ask("CHECK #b 2 3 5") == "STOP #b bundle=5 reason=shade with=2 spares=none\n"
    wait(3s)
    expect ask("CHECK #c 1 2 3") == "STOP #c bundle=1 reason=unknown spares=none\n"
  })
}

test "a SIGHUP in the middle of a row doesn't stop the bundles that are still to be written" {
  with_tees(() => {
    for size in 100..tee_bundles.size by 10 {
      reload_config([(path_of("bundles"), tee_bundles[..size])])
      wait(300ms)
      expect ask("CHECK #a 1 2 3") == "GO #a garments=19\n"
    }

    // Once the file is left alone, they're past the cut.
    reload_config([(path_of("bundles"), tee_bundles[..100])])
    wait(3s)
    expect ask("CHECK #b 1 2 3") == "STOP #b bundle=2 reason=unknown spares=none\n"
  })
}

// ## Files that are replaced often

test "a file that's replaced twice a second is still taken up" {
  with_tees(() => {
    change("bundles", mixed_bundles)
    for _ in 0..30 {
      replace_file("bundles", "{tee_bundles}{new_sleeve}")
      wait(500ms)
    }

    expect ask("CHECK #a 2 3 5") == "STOP #a bundle=5 reason=unknown spares=none\n"
    expect ask("CHECK #b 1 2 4") == "STOP #b bundle=4 reason=shade with=1 spares=none\n"
  })
}

type Pause = Int where 1 <= it <= 15  // in tenths of a second

test "at any pace of replacing either file, the records in use are at most 10 seconds old" (
  rhythm: [(Pause, Bool); 3],
) {
  with_tees(() => {
    change("bundles", bundles_at(1))
    began = checkpoint().at
    var written_at: List<Int> = [began - 10_000]
    while checkpoint().at < began + 20_000 {
      for (pause, is_bundles) in rhythm {
        if is_bundles {
          written_at.push(checkpoint().at)
          replace_file("bundles", bundles_at(written_at.size))
        } else {
          replace_file("shades", tee_shades)
        }

        wait(100ms * pause)
      }

      now = checkpoint().at
      due = written_at.count(at => at <= now - 10_000)
      in_use = ask("CHECK #a 8 9").trim().trim_prefix("GO #a garments=").to_int()
      expect in_use is some(version) and due <= version <= written_at.size

      deleted = 100 + due - 1
      expect ask("CHECK #b 1 {deleted}") == "STOP #b bundle={deleted} reason=unknown spares=none\n"
    }
  })
}

// ## Edits that keep a file's time

// Writes in place and puts the modification time back, as `cp -p` may.
fn write_keeping_time(name: Str, contents: Str) {
  path: Path = "records/{name}.csv"
  stat = main_host().run_function(() => io.stat(path)) else panic("the file is there")
  save(name, contents)
  main_host().run_function(() => file_details.set_times(path, stat.modified, stat.modified))
}

test "a withdrawal is seen even if the file keeps its size and its time" {
  with_tees(() => {
    change("bundles", mixed_bundles)
    write_keeping_time("shades", "{shades_header}a,c\n")
    wait(3s)
    expect ask("CHECK #a 2 3 5") == "STOP #a bundle=5 reason=shade with=2 spares=none\n"
  })
}

type Saving = in_place | keeping_time | renamed | recreated

fn save_by(saving: Saving, name: Str, contents: Str) {
  match saving {
    :in_place => save(name, contents)
    :keeping_time => write_keeping_time(name, contents)
    :renamed => replace_file(name, contents)
    :recreated => {
      save(name, none)
      save(name, contents)
    }
  }
}

test "however either file is saved, a change that keeps its size is in use within seconds" (
  saves: [(Saving, Bool); 4],
) {
  with_tees(() => {
    change("bundles", bundles_at(1))
    var version = 1, is_approved = true
    for (saving, is_bundles) in saves {
      if is_bundles {
        version += 1
        save_by(saving, "bundles", bundles_at(version))
      } else {
        is_approved = not is_approved
        save_by(saving, "shades", if is_approved { tee_shades } else { "{shades_header}a,c\n" })
      }

      wait(3s)
      expect ask("CHECK #a 1 8") == "GO #a garments={version}\n"
      expect ask("CHECK #b 8 9")
        == if is_approved {
          "GO #b garments={version}\n"
        } else {
          "STOP #b bundle=9 reason=shade with=8 spares=none\n"
        }
    }
  })
}
