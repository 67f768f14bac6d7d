// What the server goes by while a file is broken. Holds are in holds.tests.
import server/scenarios { checkpoint, wait }
import ../samples { bundles_header, shades_header }
import ./factories {
  collar_row, example_bundles, example_shades, mixed_bundles, new_sleeve, tee_bundles, tee_shades,
  with_example, with_tees,
}
import ./helpers { ask, change, save, with_server }

with scenarios

const bad_row = "7,tee,m,back,,1,20,a,many,\n"

test "a broken file is logged, and none of the new records are used until it's mended" {
  with_tees(() => {
    since = checkpoint()
    save("bundles", "{tee_bundles}{new_sleeve}")
    save("shades", "{tee_shades}a,c\nb,\n")
    wait(5s)
    expect since.was_logged("shades.csv: line 4: approved_with is blank")
    expect ask("CHECK #a 1 2 3") == "GO #a garments=19\n"
    expect ask("CHECK #b 1 2 4") == "STOP #b bundle=4 reason=unknown spares=none\n"

    save("shades", none)
    wait(5s)
    expect ask("CHECK #c 1 2 3") == "GO #c garments=19\n"

    save("shades", "{tee_shades}a,c\n")
    wait(5s)
    expect ask("CHECK #d 1 2 4") == "GO #d garments=19\n"
  })
}

// ## Approvals

test "however bundles.csv is broken, the line goes on, and a withdrawn approval stops counting" {
  broken: List<u8>? = each(
    concat([mixed_bundles, bad_row]),
    concat([mixed_bundles, "7,\"tee\n"]),
    concat([mixed_bundles, "7,t", [0xe1], ",m,back,,1,20,a,20,\n"]),
    concat([mixed_bundles[..mixed_bundles.size - 10]]),
    concat([mixed_bundles.replace("shade,", "shad,")]),
    concat([""]),
    none,
  )
  with_tees(() => {
    change("bundles", mixed_bundles)
    since = checkpoint()
    change("bundles", broken)
    expect since.was_logged("bundles.csv")
    wait(100s)
    expect ask("CHECK #a 2 3 5") == "GO #a garments=19\n"

    change("shades", shades_header)
    expect ask("CHECK #b 2 3 5") == "STOP #b bundle=5 reason=shade with=2 spares=none\n"
    expect ask("CHECK #c 1 2 3") == "GO #c garments=19\n"

    change("bundles", mixed_bundles)
    expect ask("CHECK #d 2 3 5") == "STOP #d bundle=5 reason=shade with=2 spares=none\n"
    change("shades", tee_shades)
    expect ask("CHECK #e 2 3 5") == "GO #e garments=19\n"
  })
}

test "an approval counts only while a broken shades.csv still lists it" {
  with_tees(() => {
    change("bundles", mixed_bundles)
    change("shades", "{shades_header}c,\na,b\nb,c")
    expect ask("CHECK #a 2 3 5") == "GO #a garments=19\n"

    broken: Text? =
      each("{shades_header}c,\n", "{shades_header}a,\n", "{shades_header}a,c", "", none)
    change("shades", broken?.bytes)
    expect ask("CHECK #b 2 3 5") == "STOP #b bundle=5 reason=shade with=2 spares=none\n"
    expect ask("CHECK #c 1 2 3") == "GO #c garments=19\n"
  })
}

test "a row that's cut short doesn't keep a withdrawn approval alive" {
  with_tees(() => {
    change("bundles", mixed_bundles)
    change("shades", "{tee_shades}a,b2\n")
    expect ask("CHECK #a 2 3 5") == "GO #a garments=19\n"

    // The new file approves only a with b2, but its copy stops before the 2.
    change("shades", "{shades_header}a,b")
    expect ask("CHECK #b 2 3 5") == "STOP #b bundle=5 reason=shade with=2 spares=none\n"
    expect ask("CHECK #c 1 2 3") == "GO #c garments=19\n"
  })
}

test "an approval that's put back stays withdrawn until both files are mended" {
  with_example(() => {
    change("bundles", "{example_bundles}oops\n")
    change("shades", example_shades.replace("NAVY-A,NAVY-B\n", ""))
    change("shades", example_shades)
    expect ask("CHECK #d 1001 1002 1003")
      == "STOP #d bundle=1001 reason=shade with=1002 spares=none\n"

    change("bundles", example_bundles)
    expect ask("CHECK #d 1001 1002 1003") == "GO #d garments=20\n"
  })
}

// ## Bundles

test "a bundle that's deleted, changed, garbled or disputed in a broken file gets no go-ahead" {
  rows = each(
    bad_row,
    "5,tee,m,collar,,1,20,c,20,\n{bad_row}",
    "5,tee,m,collar,,1,20,c,20,",
    "5,tee,m,collar,,1,20,b,none,\n",
    "5,tee,m,collar,,1,20,b,20,\n5,tee,l,collar,,1,20,b,20,\n",
  )
  with_tees(() => {
    change("bundles", mixed_bundles)
    change("bundles", "{tee_bundles}{rows}")
    expect ask("CHECK #a 2 3 5") == "STOP #a bundle=5 reason=unknown spares=none\n"
    expect ask("CHECK #b 1 2 3") == "GO #b garments=19\n"

    // Losing the file doesn't bring it back.
    change("bundles", none)
    expect ask("CHECK #c 2 3 5") == "STOP #c bundle=5 reason=unknown spares=none\n"
  })
}

test "a bundle that's deleted in a save with no final line break is stopped, and no other is" {
  with_example(() => {
    change("bundles", example_bundles.replace(collar_row, "").trim_end())
    expect ask("CHECK #a 1001 1002 1003 1004") == "STOP #a bundle=1004 reason=unknown spares=none\n"
    expect ask("CHECK #b 1001 1002 1003 9001") == "GO #b garments=20\n"
    expect ask("SPOILED #c x2 1002 1001 1003 9001") == "SPARES #c bundle=1002 spares=9003\n"
  })
}

test "a bundle that's garbled in a save with no final line break is stopped until it's mended" {
  garbled = example_bundles.replace(collar_row, "1004,RUN-TEE,M,collar,,1,20,NAVY-C,2O,no\n")
  with_example(() => {
    change("bundles", garbled.trim_end())
    expect ask("CHECK #d 1001 1002 1003 1004") == "STOP #d bundle=1004 reason=unknown spares=none\n"

    change("bundles", garbled.replace("2O", "20"))
    expect ask("CHECK #d 1001 1002 1003 1004")
      == "STOP #d bundle=1004 reason=shade with=1001 spares=9001\n"
  })
}

test "a bundle that's put back stays withdrawn until both files are mended" {
  with_example(() => {
    change("shades", "{example_shades}oops\n")
    change("bundles", example_bundles.replace(collar_row, ""))
    change("bundles", example_bundles)
    expect ask("CHECK #c 1001 1004") == "STOP #c bundle=1004 reason=unknown spares=none\n"

    change("shades", example_shades)
    expect ask("CHECK #c 1001 1004") == "GO #c garments=20\n"
  })
}

test "a copy that's cut off stops just the bundles past the cut, until it's whole again" {
  with_example(() => {
    change("bundles", "{example_bundles.cut_text("9002").0}9002,RUN")
    expect ask("CHECK #e 1001 1002 1003 1004") == "GO #e garments=20\n"
    expect ask("SPOILED #f x2 1002 1001 1003 1004") == "SPARES #f bundle=1002 spares=none\n"

    change("bundles", example_bundles)
    expect ask("SPOILED #f x2 1002 1001 1003 1004") == "SPARES #f bundle=1002 spares=9003\n"
  })
}

test "the bundles stay if bundles.csv is missing or has no bytes" {
  contents: Text? = each("", none)
  with_example(() => {
    change("bundles", contents?.bytes)
    expect ask("CHECK #g 1001 1002 1003 1004") == "GO #g garments=20\n"
  })
}

test "a spare that's used up while shades.csv is broken is no longer offered" {
  with_tees(() => {
    change("bundles", mixed_bundles)
    change("shades", "{tee_shades}c,\n")
    expect ask("SPOILED #a x9 5 2 3") == "SPARES #a bundle=5 spares=6\n"

    change("bundles", mixed_bundles.replace("9,yes", "8,yes"))
    expect ask("SPOILED #b x9 5 2 3") == "SPARES #b bundle=5 spares=none\n"
    expect ask("SPOILED #c x8 5 2 3") == "SPARES #c bundle=5 spares=6\n"
  })
}

// What the cutting room does to a row.
type Edit = keep | delete | mistype | drop_cells | add_quote

fn Edit.applied_to(self, row: Str) -> Text {
  match self {
    :keep => "{row}\n"
    :delete => ""
    :mistype => "{row.replace(",9,", ",q,")}\n"
    :drop_cells => "{row.cut_text(",m,").0}\n"
    :add_quote => "{row.replace("tee", "\"tee")}\n"
  }
}

type Ending = lf | crlf | no_line_break | part_of_a_row

fn Ending.applied_to(self, text: Str) -> Text {
  match self {
    :lf => text
    :crlf => text.replace("\n", "\r\n")
    :no_line_break => text.trim_end()
    :part_of_a_row => "{text}7,te"
  }
}

test "however bundles.csv is edited and ends, just the bundles whose rows are intact are used" (
  edits: [Edit; 3],
  ending: Ending,
  is_shades_broken: Bool,
) {
  rows = ["0,tee,m,body,,1,20,a,9,no", "1,tee,m,collar,,1,20,b,9,no", "2,tee,m,collar,,,,a,9,yes"]
  edited = List.filled_by(3, at => edits[at].applied_to(rows[at])).join("")

  // If a file is broken and no row can be read, every bundle stays.
  is_broken = is_shades_broken
    or ending is :no_line_break | :part_of_a_row
    or edits.any(it => it is not :keep | :delete)
  stays = edits.map(it => it is :keep or (is_broken and not edits.has(:keep)))

  with_server("{bundles_header}{rows.join("\n")}\n", tee_shades, () => {
    if is_shades_broken { change("shades", "{tee_shades}c,\n") }
    change("bundles", ending.applied_to("{bundles_header}{edited}"))
    for collar in [1, 2] {
      expect ask("CHECK #a 0 {collar}")
        == if [0, collar].first_where(number => not stays[number]) is some(gone) {
          "STOP #a bundle={gone} reason=unknown spares=none\n"
        } else {
          "GO #a garments=9\n"
        }
    }

    if stays[0] and stays[1] {
      spares = if stays[2] { "2" } else { "none" }
      expect ask("SPOILED #b x1 1 0") == "SPARES #b bundle=1 spares={spares}\n"
    }
  })
}
