// These tests run the real main on a simulated network, disk and clock. They're about datagrams and
// the shutdown, and scenes/ has a file for each other subject.
import server/scenarios { checkpoint, send_sigterm }
import ./scenes/factories { with_example, with_tees }
import ./scenes/helpers { ask }

with scenarios

test "a station gets a go-ahead, or the number that's wrong" {
  with_tees(() => {
    expect ask("CHECK #a 1 2 3\r\n") == "GO #a garments=19\n"
    expect ask("CHECK #b 1 2 77") == "STOP #b bundle=77 reason=unknown spares=none\n"
    expect ask("CHECK #c 1 01") == "STOP #c bundle=1 reason=scanned_twice spares=none\n"
  })
}

test "gaps and leading zeros don't count, but a command has to be in capitals" {
  with_example(() => {
    expect ask(" CHECK\t#a  1001\t1004") == "GO #a garments=20\n"
    expect ask("check #a 1001 1004") == ""
    expect ask("SPOILED #b x02 001002 1001 1003") == "SPARES #b bundle=1002 spares=9003\n"
  })
}

test "a garbled request gets an error, and the next one is served" {
  with_tees(() => {
    expect ask("CHECK") == "ERROR # reason=bad_tag\n"
    expect ask("CHECK 1 2 3") == "ERROR # reason=bad_tag\n"
    expect ask("CHECK #{"t".repeat(33)} 1 2 3") == "ERROR # reason=bad_tag\n"
    expect ask("CHECK #a 1") == "ERROR #a reason=too_few_bundles\n"
    expect ask("CHECK #a{" 1".repeat(65)}") == "ERROR #a reason=too_many_bundles\n"
    expect ask("CHECK #a 1 2 3x") == "ERROR #a reason=bad_number\n"
    expect ask(concat(["CHECK #a 1 2 3", [0xff]])) == "ERROR #a reason=bad_number\n"
    expect ask("CHECK #a 1 2 3") == "GO #a garments=19\n"
  })
}

test "a datagram that isn't a request gets no reply" {
  with_tees(() => {
    for stray in ["GO #a garments=19\n", "ERROR # reason=bad_tag\n", "\0\u{1}\0\0", " "] {
      expect ask(stray) == ""
    }
  })
}

test "a shutdown is prompt and clean" {
  with_tees(() => {
    since = checkpoint()
    send_sigterm()
    expect since.exit_codes() == [0] and checkpoint().at - since.at < 1000
  })
}
