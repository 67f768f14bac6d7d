// The steps that scenes share. A scene runs the real main on a simulated network, disk and clock.
import io
import server/scenarios {
  CommandResult, HostProcess, checkpoint, main_host, remove_file, run_command, start_command,
  udp_connect_to, wait, write_bytes, write_file,
}
import ../main

// ## Running the server

const port = 8090
const arguments = "--listen 127.0.0.1:{port} --records records"

// Runs a scene in which the server is listening.
pub fn with_server(bundles: Str, shades: Str, scene: fn()) {
  scenarios.run(
    main.main,
    settings: arguments.words().list(),
    files: [(path_of("bundles"), bundles), (path_of("shades"), shades)],
    scene,
  )
}

// Runs a scene in which the files are there, but the server hasn't been started.
pub fn before_start(bundles: Str, shades: Str, scene: fn()) {
  scenarios.run(main.main, autostart: false, () => {
    save("bundles", bundles)
    save("shades", shades)
    scene()
  })
}

pub fn start_server() -> HostProcess { start_command(arguments) }

// Starts the server, and waits for it to exit.
pub fn run_server() -> CommandResult { run_command(arguments) }

pub fn stop(server: HostProcess) {
  server.signal(:term)
  expect server.wait_for_exit(1s) == 0
}

// ## Asking it

// Sends one datagram, and returns the reply, which is empty if none came.
pub fn ask(request: [u8], station: Str = "station", max_wait: Duration = 1s) -> Text {
  udp_connect_to(station, port)
  write_bytes(station, request, max_wait).bytes().utf8_lossy()
}

// Asks about ten times a second, and returns each different reply.
pub fn replies_to(request: Str, time: Duration) -> List<Text> {
  var replies = List<Text>()
  until = checkpoint().at + time.ms()
  while checkpoint().at < until {
    reply = ask(request, max_wait: 100ms)
    if reply.is_empty() { wait(50ms) } else { _ = replies.push_unique(reply) }
  }

  replies
}

// ## Saving its files

// A file's name is "bundles" or "shades".
pub fn path_of(name: Str) -> Text { "records/{name}.csv" }

// Writes a file in place, or removes it.
pub fn save(name: Str, contents: [u8]?) {
  path = path_of(name)
  if contents is some(bytes) { write_file(path, bytes) } else { remove_file(path) }
}

// Saves a file, and waits for the server to notice.
pub fn change(name: Str, contents: [u8]?) {
  save(name, contents)
  wait(3s)
}

// Writes a file in place, as a slow export does.
pub fn write_slowly(name: Str, parts: [Text], pause: Duration) {
  var written = ""
  for part in parts {
    if not written.is_empty() { wait(pause) }
    written += part
    save(name, written)
  }
}

// Writes a new file and renames it over the old, as README.md advises.
pub fn replace_file(name: Str, contents: Str) {
  main_host().run_function(() => io.save("records/{name}.csv", contents))
}
