// panel-match --listen HOST:PORT --records FOLDER
//
// A UDP server that tells a sewing station whether the bundles that it scanned belong together.
// A request changes nothing, so a station that gets no reply just sends it again.
import cli
import io
import net
import serving
import tasks
import ./lanes { LongSearches }
import ./live_records { Latest, Live }
import ./protocol
import ./wire

// This is all that UDP can carry, so an oversized request gets an error and not silence.
const max_datagram_size = 65_535

// Searches that are waiting for their turns mustn't take every place.
const max_requests_at_once = 1024

data Options is cli.Cli {
  listen: net.Address,  // where the stations send their scans
  records: cli.File,    // the folder that holds the cutting records
}

// So that the claims in `answer` cover every reply.
claim never uses Udp except [net.listen_udp, next_datagram, answer]

data Datagram { sender: net.Peer, bytes: List<u8> }

fn next_datagram(socket: net.Socket) -> tasks.Next<Datagram> {
  claim never uses Udp except [Udp.receive]

  var bytes = List<u8>()
  match Udp.receive(socket, edit bytes, max_datagram_size) {
    :ok(_, sender) => :ok(Datagram { sender, bytes })
    :refused | :timed_out => :not_yet
    :closed | :canceled | :malformed => :done
  }
}

fn answer(socket: net.Socket, datagram: Datagram) {
  // The sender gets the reply to all that it sent, from the records that are in use, and only that.
  claim before Udp.reply(_, receiver, bytes) {
    receiver == datagram.sender
      and any Live.get() returned records {
        any steps: Size {
          protocol.reply_to(records.value, datagram.bytes, steps) is some(reply) and reply == bytes
        }
      }
  }

  claim never uses Udp except [Udp.reply]
  claim Udp.reply.calls.size == if wire.has_command(wire.words_of(datagram.bytes)) { 1 } else { 0 }

  reply = lanes.reply_to(datagram.bytes) else return

  // A shutdown cancels this task, and a plain call would then send nothing. If the reply is lost,
  // the station asks again.
  _ = as_cleanup(() => Udp.reply(socket, datagram.sender, reply))
}

// Returns true if it was canceled, and false if the socket failed.
fn serve(socket: net.Socket) -> Bool {
  tasks.workers<Datagram>(
    max_tasks: max_requests_at_once,
    limits: tasks.request_limits,
    () => next_datagram(socket),
    datagram => answer(socket, datagram),
  )
  tasks.is_canceled()
}

// The exit code is 2 for a bad option or bad records, and 1 for any other failure.
fn main() -> u8 {
  options = cli.read<Options>("panel-match") catch e { return cli.report(e) }
  folder = options.records.path()
  _ = Reload.wait(-1)  // This returns at once. Until it's called, a SIGHUP ends the program.
  records = live_records.load(folder) catch e { return io.report(2, "{e}") }

  _serving = serving.begin()
  socket = net.listen_udp(options.listen.host, options.listen.port)
  port = LocalPort.of_socket(socket) else panic("an open UDP socket has a port")
  Console.line("listening on {options.listen.line_with_port(port)}")

  with Live = Latest { records }, LongSearches = lanes.turns_for_long_searches() {
    was_told_to_stop = tasks.cancel_when(
      () => tasks.cancel_when(() => serve(socket), () => live_records.follow(folder)),
      () => { _ = Signal.wait_for_term() },
    )
    if was_told_to_stop { 0 } else { io.report(1, "the socket failed") }
  }
}
