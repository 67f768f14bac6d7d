// Keeps the records in step with their files, which the cutting room changes all day.
import cores
import file_details
import io
import settings
import system { FileTime }
import tasks
import ./records { Records }
import ./salvage
import ./sheets { Parsed }
import ./snapshots { Snapshot }
import ./unmatched_holds
import ./withdrawals

const check_interval = 1s
const max_unsettled_checks = 5
const max_retry_pause = 60s
const max_wait_at_start = 30s

// A request reads one version from start to end, and a reload swaps in the next as a whole.
pub shared port Live = Latest { get, set }

pub data Latest { records: Frozen<Records> }

pub fn Latest.get(self) -> Frozen<Records> { @records }

pub fn Latest.set(edit self, take records: Frozen<Records>) { @records = records }

// Reads the first records, from files that have been left alone for one check since they were read.
// There are no earlier ones to go by meanwhile, so the server has to wait.
pub fn load(folder: Path) -> Frozen<Records> {
  deadline = Clock.monotonic() + max_wait_at_start
  var has_logged = false
  loop {
    files = read_files(folder)
    if tasks.sleep(check_interval) is not :woke { fail interrupted() }

    name = files.being_written() else return parse(files)
    if Clock.monotonic() >= deadline {
      fail settings.invalid("--records", "after {max_wait_at_start}, {name} is still being written")
    }

    if not has_logged { Log.line("waiting for {name}, which is still being written") }
    has_logged = true
  }
}

fn interrupted() -> settings.Invalid {
  settings.invalid("--records", "reading them was interrupted")
}

// Runs until it's canceled. A change is read once the files have stayed the same for one check.
// `settings.on_reload` won't do, since it reads neither file while one is empty or keeps changing,
// and a withdrawal in the other would go unseen.
pub fn follow(folder: Path) {
  // A SIGHUP that came during the start says nothing about a save that has begun since.
  :again(earlier_hangups) = Reload.wait(-1) else return
  var hangups = earlier_hangups, seen = stamps_of(folder), unsettled_checks = 0
  var tried: Stamps? = none, retry_at: MonotonicTime? = none, retry_pause = check_interval
  loop {
    wakening = tasks.limit_waits(check_interval, () => Reload.wait(hangups))
    if tasks.is_canceled() { return }

    earlier = replace(edit seen, stamps_of(folder))
    var is_settled = seen == earlier
    if wakening is :again(total) {
      (hangups, is_settled) = (total, true)
    } else if not is_settled {
      unsettled_checks += 1
      if unsettled_checks < max_unsettled_checks { continue }
    } else if tried == seen and not (retry_at is some(time) and time <= Clock.monotonic()) {
      continue
    }

    (tried, unsettled_checks) = (seen, 0)
    files = read_files(folder)

    // A SIGHUP says that the files are ready, but it may have come in the middle of a write.
    if wakening is :again(_) and files.bundles.stops_mid_line() { is_settled = false }
    if not is_settled or stamps_of(folder) != seen {
      // The folder may never be quiet, so see whether the files that were read stay the same.
      if tasks.sleep(check_interval) is not :woke { return }
      tried = none
    }

    if reload(files) {
      (retry_at, retry_pause) = (none, check_interval)
    } else {
      drop_withdrawn(files)
      retry_pause = min(retry_pause * 2, max_retry_pause)
      retry_at = Clock.monotonic() + retry_pause
    }
  }
}

// Takes up the files, unless one is broken or still being written.
fn reload(files: Files) -> Bool {
  if files.being_written() is not none {
    Log.line("reload: a file is still being written, so only withdrawals are taken up")
    return false
  }

  records = parse(files) catch e {
    Log.line("reload: failed, so only withdrawals are taken up: {e}")
    return false
  }

  Live.set(records)
  Log.line("reload: {records.bundles.size} bundles")
  true
}

// The parsing is done on another thread, so that stations are answered meanwhile.
fn parse(files: Files) -> Frozen<Records> {
  bundles_csv = files.bundles.text()
  shades_csv = files.shades.text()
  parsed = cores.compute(() => {
    Parsed { records, holds } = take sheets.parse(bundles_csv, shades_csv)
    unmatched = unmatched_holds.find(holds, records)
    (Frozen.of(records), Frozen.of(unmatched))
  }) catch e {
    fail settings.invalid("--records", "{e}")
  }

  (records, unmatched) = parsed else fail interrupted()
  unmatched_holds.log(unmatched.value)
  records
}

fn drop_withdrawn(files: Files) {
  bundles_csv = source_of(files.bundles)
  shades_csv = source_of(files.shades)
  in_use = Live.get()
  kept = cores.compute(() => {
    listing = salvage.listing_in(bundles_csv, shades_csv)
    Frozen.of(withdrawals.apply(in_use.value, listing))
  })

  if kept is some(records) { Live.set(records) }
}

fn source_of(file: Snapshot) -> salvage.Source {
  salvage.Source { text: file.readable_text(), is_being_written: file.is_being_written() }
}

// ## The files

type Files { bundles: Snapshot, shades: Snapshot }

fn read_files(folder: Path) -> Files {
  Files { bundles: Snapshot.of(bundles_path(folder)), shades: Snapshot.of(shades_path(folder)) }
}

// Names a file that may have been written to since it was read.
fn Files.being_written(self) -> Str? {
  if @bundles.is_being_written() { return sheets.bundles_file }
  if @shades.is_being_written() { sheets.shades_file } else { none }
}

// These change when a file does. One that's missing or out of reach has none.
data Stamps { bundles: Stamp?, shades: Stamp? }

// A writer can put the modification time back, but not the time of the last change.
data Stamp { stat: io.Stat, changed: FileTime }

fn stamps_of(folder: Path) -> Stamps {
  Stamps {
    bundles: stamp_of(bundles_path(folder)) catch _ { none },
    shades: stamp_of(shades_path(folder)) catch _ { none },
  }
}

fn stamp_of(path: Path) -> Stamp? {
  metadata = try file_details.metadata(path, follow: true)
  Stamp { stat: try io.stat(path), changed: metadata.changed }
}

fn bundles_path(folder: Path) -> Path { "{folder}/{sheets.bundles_file}" }

fn shades_path(folder: Path) -> Path { "{folder}/{sheets.shades_file}" }
