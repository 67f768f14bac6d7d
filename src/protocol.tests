// Examples of the rules, as a station sees them.
import ./samples { holds_header, records_of }

// Bundles 11 to 14 make a shirt. Each of the others differs from one of those in one way.
const shirt = """
  11,tee,m,front,,1,20,a,20,
  12,tee,m,back,,1,20,a,20,
  13,tee,m,sleeve,left,1,20,a,20,
  14,tee,m,sleeve,right,1,20,a,20,
  1,polo,m,front,,1,20,a,20,
  2,tee,l,back,,1,20,a,20,
  3,tee,m,back,,21,40,a,20,
  4,tee,m,back,,1,21,a,20,
  5,tee,m,back,,1,20,a,0,
  23,tee,m,sleeve,left,1,20,a,20,
  24,tee,m,sleeve,,1,20,a,20,
  25,tee,m,cuff,right,1,20,a,20,
  32,tee,m,back,,1,20,b,20,
  33,tee,m,sleeve,left,1,20,c,20,
  34,tee,m,sleeve,right,1,20,c,20,
  """

// Shades a and c both go with b, but not with each other.
// Shade h goes with a, but it's on hold.
const approved = "{holds_header}a,b,\nC,B,\na,h,\nh,,yes\n"

// Asks with the shirt's records and these extra rows, and returns the reply without its tag.
fn ask(command: Str, arguments: Str, rows: [Str] = []) -> Text {
  records = records_of("{shirt}\n{rows.join("\n")}", approved)
  reply = reply_to(records, "{command} #t {arguments}") else panic("a command gets a reply")
  reply.replace(" #t", "").trim()
}

test "a whole garment, or a part of one, gets a go-ahead" {
  expect ask("CHECK", "11 12 13 14") == "GO garments=20"
  expect ask("CHECK", "12 11") == "GO garments=20"
}

test "the odd one out is blamed" {
  expect ask("CHECK", "1 12 13 14") == "STOP bundle=1 reason=style with=12 spares=none"
  expect ask("CHECK", "11 2 13 14") == "STOP bundle=2 reason=size with=11 spares=none"
  expect ask("CHECK", "11 3 13 14") == "STOP bundle=3 reason=layers with=11 spares=none"
  expect ask("CHECK", "11 4 13 14") == "STOP bundle=4 reason=layers with=11 spares=none"
  expect ask("CHECK", "11 5 13 14") == "STOP bundle=5 reason=empty spares=none"
}

test "a left needs its own right, and no piece comes twice" {
  expect ask("CHECK", "11 12 13 23") == "STOP bundle=23 reason=same_piece with=13 spares=none"
  expect ask("CHECK", "11 12 13 24") == "STOP bundle=24 reason=same_piece with=13 spares=none"
  expect ask("CHECK", "11 12 13") == "STOP bundle=13 reason=unpaired spares=none"
  expect ask("CHECK", "11 13 25") == "STOP bundle=25 reason=unpaired spares=none"
}

test "a tie is settled the same way in either order" {
  expect ask("CHECK", each("11 2", "2 11")) == "STOP bundle=11 reason=size with=2 spares=none"
  expect ask("CHECK", each("98 11 99", "99 11 98")) == "STOP bundle=98 reason=unknown spares=none"
}

test "of the ways that two bundles clash, the first in the list is reported" {
  (row, reason) = each(
    ("50,polo,l,front,,2,9,c,0,", "style"),
    ("50,tee,l,front,,2,9,c,0,", "size"),
    ("50,tee,m,front,,2,9,c,0,", "same_piece"),
    ("50,tee,m,back,left,2,9,c,0,", "layers"),
    ("50,tee,m,back,left,1,20,c,0,", "shade"),
  )
  expect ask("CHECK", "11 50", [row]) == "STOP bundle=50 reason={reason} with=11 spares=none"
}

test "a number that's both unknown and repeated is reported as unknown" {
  expect ask("CHECK", "99 11 99") == "STOP bundle=99 reason=unknown spares=none"
}

test "a recut spare goes with any layers, but doesn't excuse two that differ" {
  recut = "90,tee,m,collar,,,,a,3,yes"
  expect ask("CHECK", "11 12 90", [recut]) == "GO garments=3"
  expect ask("CHECK", "11 3 90", [recut]) == "STOP bundle=11 reason=layers with=3 spares=none"
}

test "an approved pair of shades gets a go-ahead, whichever way it was written" {
  expect ask("CHECK", "11 32 13 14") == "GO garments=20"
  expect ask("CHECK", "32 33 34") == "GO garments=20"
}

test "two shades that match a third still clash, wherever they come in the scan" {
  scan = each("11 32 33 34", "32 11 33 34", "33 34 32 11", "33 32 11 34")
  expect ask("CHECK", scan) == "STOP bundle=11 reason=shade with=33 spares=none"
}

test "a shade that nobody has approved goes only with itself" {
  rows: [Str; 2] = ["41,tee,m,front,,1,20,new,20,", "42,tee,m,back,,1,20,new,20,"]
  expect ask("CHECK", "41 42", rows) == "GO garments=20"
  expect ask("CHECK", "41 12 13 14", rows) == "STOP bundle=41 reason=shade with=12 spares=none"
}

test "a clash is found at any place in the longest scan" {
  odd = each(100..164)
  numbers = List.filled_by(64, i => 100 + i)
  rows = numbers.map(n => "{n},coat,m,panel-{n},,1,20,{if n == odd { "c" } else { "a" }},20,")
  scan = numbers.map(n => "{n}").join(" ")
  lowest_other = if odd == 100 { 101 } else { 100 }
  (command, count) = each(("CHECK", ""), ("SPOILED", "x1 "))
  expect ask(command, "{count}{scan}", [rows.join("\n")])
    == "STOP bundle={odd} reason=shade with={lowest_other} spares=none"
}

test "a spare is offered only if it fits in every way, and the smallest comes first" {
  rows: List<Str> = [
    "80,tee,m,back,,,,a,50,yes",
    "81,tee,m,back,,,,b,20,yes",
    "82,tee,m,back,,1,20,a,20,yes",
    "90,tee,m,back,,,,a,19,yes",
    "91,tee,m,back,,,,c,20,yes",
    "92,tee,l,back,,,,a,20,yes",
    "93,polo,m,back,,,,a,20,yes",
    "94,tee,m,back,,21,40,a,20,yes",
    "95,tee,m,collar,,,,a,20,yes",
    "96,tee,m,back,left,,,a,20,yes",
  ]
  expect ask("CHECK", "11 2 13 14", rows) == "STOP bundle=2 reason=size with=11 spares=81,82,80"
  expect ask("CHECK", "11 5 13 14", rows) == "STOP bundle=5 reason=empty spares=81,82,80"
  expect ask("CHECK", "11 {each(80..=82)} 13 14", rows) == "GO garments=20"
}

test "a second left is replaced by a right" {
  rows: List<Str> = ["90,tee,m,sleeve,left,,,a,20,yes", "91,tee,m,sleeve,right,,,a,20,yes"]
  expect ask("CHECK", "11 13 23", rows) == "STOP bundle=23 reason=same_piece with=13 spares=91"
}

test "a spare's shade has to go with every other bundle" {
  rows: List<Str> = ["90,tee,m,front,,,,a,20,yes", "91,tee,m,front,,,,b,20,yes"]
  expect ask("CHECK", "11 32 33 34", rows) == "STOP bundle=11 reason=shade with=33 spares=91"
}

test "of two bundles that clash, the one that has a spare is blamed" {
  expect ask("CHECK", "11 2", ["90,tee,m,back,,,,a,20,yes"])
    == "STOP bundle=2 reason=size with=11 spares=90"
}

test "no spare is offered if the rest would still be wrong" {
  rows: List<Str> = ["90,tee,m,sleeve,right,,,b,20,yes", "91,tee,m,back,,,,a,20,yes"]
  expect ask("CHECK", "11 12 33 34", rows) == "STOP bundle=34 reason=shade with=11 spares=none"
  expect ask("CHECK", "11 2 13", rows) == "STOP bundle=2 reason=size with=11 spares=none"
}

test "a long list of spares is cut short, and says by how many" {
  (count, ending) = each((20, ""), (21, " more=1"))
  rows = List.filled_by(count, i => "{100 + i},tee,m,back,,,,a,20,yes")
  listed = List.filled_by(20, i => "{100 + i}").join(",")
  expect ask("CHECK", "11 5", [rows.join("\n")])
    == "STOP bundle=5 reason=empty spares={listed}{ending}"
}

test "spoiled panels get the spares that hold enough pieces" {
  rows: List<Str> = [
    "90,tee,m,sleeve,left,,,a,5,yes",
    "91,tee,m,sleeve,left,,,b,2,yes",
    "92,tee,m,sleeve,left,,,c,9,yes",
    "93,tee,m,sleeve,right,,,a,9,yes",
  ]
  expect ask("SPOILED", "x2 13 11 12 14", rows) == "SPARES bundle=13 spares=91,90"
  expect ask("SPOILED", "x3 13 14 12 11", rows) == "SPARES bundle=13 spares=90"
  expect ask("SPOILED", "x6 13 11 12 14", rows) == "SPARES bundle=13 spares=none"
  expect ask("CHECK", "91 11 12 14", rows) == "GO garments=2"

  // A spare that was spoiled in its turn isn't offered in its own place.
  expect ask("SPOILED", "x1 91 11 12 14", rows) == "SPARES bundle=91 spares=90"
}

test "spoiled panels among bundles that don't belong together get the usual stop" {
  scan = each("13 11 2 14", "13 11 12", "99 11 12", "11 12 11")
  expect ask("SPOILED", "x1 {scan}").starts_with("STOP")
  expect ask("SPOILED", "x1 {scan}") == ask("CHECK", scan)
}

test "of a request's mistakes, a bad count comes first, and a bad number last" {
  expect ask("SPOILED", "x0 oops") == "ERROR reason=bad_count"
  expect ask("SPOILED", "x1 oops") == "ERROR reason=too_few_bundles"
  expect ask("SPOILED", "x1{" oops".repeat(64)}") == "ERROR reason=bad_number"
  expect ask("SPOILED", "x1{" oops".repeat(65)}") == "ERROR reason=too_many_bundles"
}

test "spoiled panels need a count and the rest of the garment" {
  arguments = each("", "2 11 12", "x0 11 12", "x 11 12", "x-1 11 12", "x{"9".repeat(30)} 11 12")
  expect ask("SPOILED", arguments) == "ERROR reason=bad_count"
  expect ask("SPOILED", "x2 11") == "ERROR reason=too_few_bundles"
}

// ## Holds

test "a hold comes before any other reason for its bundle, but after a misread number" {
  rows: [Str; 1] = [each("50,polo,l,front,left,2,9,h,0,", "50,tee,m,back,left,1,20,h,0,")]
  expect ask("CHECK", "11 50", rows) == "STOP bundle=50 reason=on_hold spares=none"
  expect ask("CHECK", "11 50 50", rows) == "STOP bundle=50 reason=scanned_twice spares=none"
  expect ask("CHECK", "11 50 99", rows) == "STOP bundle=99 reason=unknown spares=none"
}

test "a hold isn't a clash, so a bundle that clashes is blamed ahead of it" {
  expect ask("CHECK", "11 2 50", ["50,tee,m,collar,,1,20,h,20,"])
    == "STOP bundle=2 reason=size with=11 spares=none"
  expect ask("CHECK", "11 12 3 50", ["50,tee,m,collar,,,,h,20,yes"])
    == "STOP bundle=3 reason=layers with=11 spares=none"
}

test "a spare that's on hold isn't offered, and doesn't draw the blame to its bundle" {
  held = "90,tee,m,back,,,,h,20,yes"
  rows: List<Str> = [held, "91,tee,m,back,,,,a,21,yes"]
  expect ask("CHECK", "11 5", rows) == "STOP bundle=5 reason=empty spares=91"
  expect ask("SPOILED", "x1 12 11", rows) == "SPARES bundle=12 spares=91"
  expect ask("CHECK", "11 2", [held]) == "STOP bundle=11 reason=size with=2 spares=none"
}

test "no spare is offered while another scanned bundle is on hold" {
  rows: List<Str> = ["50,tee,m,collar,,1,20,h,20,", "91,tee,m,back,,,,a,20,yes"]
  expect ask("CHECK", "11 5 50", rows) == "STOP bundle=50 reason=on_hold spares=none"
}

// ## REPLACE

test "a scan that passes or was misread gets what CHECK gives, starred or not" {
  scan = each("11 12 13 14", "*11 12", "*11 *012", "11 *11", "*11 *11 2", "*99 11 2", "99 *98")
  expect ask("REPLACE", scan) == ask("CHECK", scan.replace("*", ""))
}

test "a star counts only just before a number, and only in REPLACE" {
  word = each("**12", "12*", "1*2", "*", "*12*", "* 12", "*-12", "*1000000000000000000")
  expect ask("REPLACE", "11 {word}") == "ERROR reason=bad_number"
  expect ask("CHECK", "11 *12") == "ERROR reason=bad_number"
  expect ask("SPOILED", each("x1 11 *12", "x1 *11 12")) == "ERROR reason=bad_number"
}

test "REPLACE takes as many bundles as CHECK does" {
  expect ask("REPLACE", each("", "*11", "**")) == "ERROR reason=too_few_bundles"
  expect ask("REPLACE", " *11".repeat(64)) == "STOP bundle=11 reason=scanned_twice spares=none"
  expect ask("REPLACE", " *11".repeat(65)) == "ERROR reason=too_many_bundles"
}

test "only a search that ran out of steps counts as having given up" {
  records = records_of("{shirt}\n90,tee,m,back,,,,a,20,yes")
  (request, steps, has_given_up) = each(
    ("REPLACE #t 11 5", 0, true),
    ("REPLACE #t 11 5", max_steps, false),
    ("REPLACE #t 11 *5", max_steps, false),
    ("REPLACE #too_hard 11 12", 0, false),
    ("REPLACE #t 11 reason=too_hard", 0, false),
  )
  expect reply_to(records, request, steps) is some(reply) and gave_up(reply) == has_given_up
}

test "a plan passes over a spare that's on hold, even if it's the smallest or the only one" {
  held = "90,tee,m,back,,,,h,20,yes"
  expect ask("REPLACE", "11 5", [held, "91,tee,m,back,,,,a,21,yes"])
    == "SWAP swaps=5:91 garments=20"
  expect ask("REPLACE", "11 5", [held]) == "SWAP swaps=none"
}

test "a scan that's all on hold has no plan, since one bundle has to stay" {
  rows: List<Str> = [
    "50,tee,m,front,,1,20,h,20,",
    "51,tee,m,back,,1,20,h,20,",
    "90,tee,m,front,,,,a,20,yes",
    "91,tee,m,back,,,,a,20,yes",
  ]
  expect ask("REPLACE", "50 51", rows) == "SWAP swaps=none"
  expect ask("REPLACE", "50 51 13 14", rows) == "SWAP swaps=50:90,51:91 garments=20"
}
