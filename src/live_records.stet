// Keeps the records in step with their files, which the cutting room changes all day.
import cores
import io
import settings
import tasks
import ./records { Records }
import ./sheets
import ./withdrawals

const check_interval = 1s
const max_unsettled_checks = 5
const max_retry_pause = 60s

// A request reads one version from start to end, and a reload swaps in the next as a whole.
pub shared port Live = Latest { get, set }

pub data Latest { records: Frozen<Records> }

pub fn Latest.get(self) -> Frozen<Records> { @records }

pub fn Latest.set(edit self, take records: Frozen<Records>) { @records = records }

// The parsing is done on another thread, so that stations are answered meanwhile.
pub fn load(folder: Path) -> Frozen<Records> {
  bundles_csv = io.read_text(bundles_path(folder))
  shades_csv = io.read_text(shades_path(folder))
  records = cores.compute(() => Frozen.of(sheets.parse(bundles_csv, shades_csv))) catch e {
    fail settings.invalid("--records", "{e}")
  }

  records else fail settings.invalid("--records", "reading them was interrupted")
}

// Runs until it's canceled. A change is read once the files have stayed the same for one check.
// `settings.on_reload` won't do, since it reads neither file while one is empty or keeps changing,
// and a withdrawal in the other would go unseen.
pub fn follow(folder: Path) {
  var hangups = 0, seen = stamps_of(folder), unsettled_checks = 0
  var tried: Stamps? = none, retry_at: MonotonicTime? = none, retry_pause = check_interval
  loop {
    wakening = tasks.limit_waits(check_interval, () => Reload.wait(hangups))
    if tasks.is_canceled() { return }

    var expected = replace(edit seen, stamps_of(folder))
    if wakening is :again(total) {
      (hangups, expected) = (total, seen)
    } else if seen != expected {
      unsettled_checks += 1
      if unsettled_checks < max_unsettled_checks { continue }
    } else if tried == seen and not (retry_at is some(time) and time <= Clock.monotonic()) {
      continue
    }

    (tried, unsettled_checks) = (expected, 0)
    if reload(folder, expected) {
      (retry_at, retry_pause) = (none, check_interval)
    } else {
      drop_withdrawn(folder, expected)
      retry_pause = min(retry_pause * 2, max_retry_pause)
      retry_at = Clock.monotonic() + retry_pause
    }
  }
}

// Takes up the files, unless one is broken or they're no longer as expected.
fn reload(folder: Path, expected: Stamps) -> Bool {
  records = load(folder) catch e {
    Log.line("reload: failed, so only withdrawals are taken up: {e}")
    return false
  }

  if stamps_of(folder) != expected {
    Log.line("reload: the files are still changing, so only withdrawals are taken up")
    return false
  }

  Live.set(records)
  Log.line("reload: {records.bundles.size} bundles")
  true
}

fn drop_withdrawn(folder: Path, expected: Stamps) {
  bundles_csv = read_or_nothing(bundles_path(folder))
  shades_csv = read_or_nothing(shades_path(folder))
  is_being_written = stamps_of(folder).bundles != expected.bundles
  in_use = Live.get()
  kept = cores.compute(() => {
    var listing = sheets.salvage(bundles_csv.utf8_lossy(), shades_csv.utf8_lossy())
    if is_being_written { listing.is_partial = true }
    Frozen.of(withdrawals.apply(in_use.value, listing))
  })

  if kept is some(records) { Live.set(records) }
}

// ## The files

// These change when a file does. One that's missing or out of reach has none.
data Stamps { bundles: io.Stat?, shades: io.Stat? }

fn stamps_of(folder: Path) -> Stamps {
  Stamps {
    bundles: io.stat(bundles_path(folder)) catch _ { none },
    shades: io.stat(shades_path(folder)) catch _ { none },
  }
}

// A file that can't be read, for whatever reason, bears nothing out. `reload` logs the reason.
fn read_or_nothing(path: Path) -> List<u8> {
  io.read(path) catch _ { [] }
}

fn bundles_path(folder: Path) -> Path { "{folder}/{sheets.bundles_file}" }

fn shades_path(folder: Path) -> Path { "{folder}/{sheets.shades_file}" }
