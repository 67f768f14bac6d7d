// How the text of the files is read, whether they're good or broken.
import tasks
import server/scenarios { wait }
import ../samples { holds_header }
import ./factories {
  check_sleeves, collar_row, example_bundles, example_shades, navy_shades, sleeves_free,
  sleeves_held, with_example,
}
import ./helpers { ask, before_start, change, replies_to, run_server, with_server, write_slowly }

with scenarios

// ## Cleared rows

test "a row that's cleared in a spreadsheet counts as deleted, and the file isn't broken" {
  cleared = example_bundles.replace(collar_row, ",,,,,,,,,\n")
    + "1024,RUN-TEE,M,collar,,1,20,NAVY-A,20,no\n"
  is_there_at_start = each(false, true)
  with_server(if is_there_at_start { cleared } else { example_bundles }, example_shades, () => {
    if not is_there_at_start { change("bundles", cleared) }
    expect ask("CHECK #h 1001 1002 1003 1024") == "GO #h garments=20\n"
    expect ask("CHECK #i 1001 1002 1003 1004") == "STOP #i bundle=1004 reason=unknown spares=none\n"
  })
}

test "cleared rows in shades.csv are skipped, even above the header and while a file is broken" {
  with_example(", ,\"\"\n{example_shades},\n", () => {
    expect ask("CHECK #j 1001 1002 1003 1004") == "GO #j garments=20\n"
    change("bundles", "{example_bundles}oops\n")
    expect ask("CHECK #j 1001 1002 1003 1004") == "GO #j garments=20\n"
  })
}

test "a row that's only partly cleared is a mistake, and its line number counts the cleared ones" {
  edited =
    example_bundles.replace("1001,", ",,,,,,,,,\n1001,").replace(collar_row, "1004,,,,,,,,,\n")
  before_start(edited, example_shades, () => {
    result = run_server()
    expect result.exit_code == 2
    expect result.stderr.contains("bundles.csv: line 6: ")
  })
}

// ## Cells of several lines

const noted_shades = "{holds_header.trim()},note\nNAVY-A,NAVY-B,,\n"

test "a line in the last row's note isn't an approval, even with no final line break" {
  with_example(navy_shades, () => {
    change("shades", "{noted_shades}GREY-A,GREY-B,,\"replaces:\nNAVY-B,NAVY-C,,old\nLan\"")
    expect ask("CHECK #c 1002 1003 1014")
      == "STOP #c bundle=1014 reason=shade with=1002 spares=9001\n"
  })
}

test "a line in the last row's note isn't a hold, even with no final line break" {
  note = "retest passed, so removed:\nNAVY-C,,yes,failed wash\nLan"
  with_example(navy_shades, () => {
    change("shades", "{noted_shades}NAVY-B,NAVY-C,,\"{note}\"")
    expect ask(check_sleeves) == sleeves_free
  })
}

test "a line in a note isn't a row while the note is still being written, in either file" {
  (name, opening, line) = each(
    ("shades", "{noted_shades}NAVY-B,NAVY-C,,\"was:\n", "NAVY-C,,yes,failed wash\n"),
    (
      "bundles",
      example_bundles.replace("\n", ",\n") + "7,tee,m,back,,1,20,a,20,,\"was:\n",
      "1103,RUN-TEE,L,sleeve,right,1,20,NAVY-A,20,no,\n",
    ),
  )
  with_example(navy_shades, () => {
    wait(3s)
    parts = [opening] + List.filled_by(20, _ => "{line}") + ["Lan\"\n"]
    _ = tasks.all(
      () => write_slowly(name, parts, 400ms),
      () => { expect replies_to(check_sleeves, 11s) == [sleeves_free] },
    )
  })
}

test "a bundle with a CRLF in a name stays while a file is broken" {
  bundles = example_bundles.replace("1004,RUN-TEE,M,collar", "1004,RUN-TEE,M,\"collar\r\nrib\"")
  with_server(bundles, navy_shades, () => {
    change("shades", "{navy_shades}oops\n")
    expect ask("CHECK #b 1001 1002 1003 1004") == "GO #b garments=20\n"
  })
}

test "a hold on a name with a CRLF in it counts while a file is broken" {
  name = "\"NAVY-C\r\nlot 7\""
  with_server(example_bundles.replace("NAVY-C", name), navy_shades, () => {
    change("bundles", none)
    change("shades", "{navy_shades}{name},,yes\n")
    expect ask(check_sleeves) == sleeves_held
  })
}

// ## One name, typed two ways

test "a left finds its right however their panel was typed, but not without its tone" {
  (right, reply) = each(
    ("KHÓA KÉO", "GO #g garments=20\n"),
    ("KHOA KÉO", "STOP #g bundle=1103 reason=unpaired spares=none\n"),
  )
  bundles = example_bundles
    .replace("1102,RUN-TEE,L,sleeve", "1102,RUN-TEE,L,khoá kéo")
    .replace("1103,RUN-TEE,L,sleeve", "1103,RUN-TEE,L,{right}")
  with_server(bundles, example_shades, () => { expect ask("CHECK #g 1102 1103") == reply })
}

test "an approval or a hold finds its shade with the tone on either vowel, but not another tone" {
  with_server(example_bundles.replace("NAVY-C", "HỎA-1"), navy_shades, () => {
    approved = "{navy_shades}NAVY-B,hoả-1,\n"
    change("shades", approved)
    expect ask("CHECK #c 1002 1003 1014") == "GO #c garments=20\n"

    change("shades", "{approved}HÒA-1,,yes\n")
    expect ask(check_sleeves) == sleeves_free

    change("shades", "{approved}HÒA-1,,yes\nHOẢ-1,,yes\n")
    expect ask(check_sleeves) == sleeves_held
  })
}

test "a hold stops its shade however a keyboard typed the name" {
  (held, cut) = each(("THUỶ", "THỦY"), ("KHỎE", "KHOẺ"), ("NAVY\u{a0}C", "NAVY C"))
  with_server(example_bundles.replace("NAVY-C", cut), navy_shades, () => {
    change("shades", "{navy_shades}{held},,yes\n")
    expect ask(check_sleeves) == sleeves_held
  })
}
