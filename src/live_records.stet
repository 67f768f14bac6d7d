// Keeps the records in step with their files, which the cutting room changes all day.
import cores
import settings
import tasks
import ./entries { Hold }
import ./record_files { Files, read_files }
import ./records { Records }
import ./salvage
import ./sheets { Parsed }
import ./snapshots { Snapshot }
import ./unmatched_holds
import ./watches { Watch, check_interval }
import ./withdrawals

const max_retry_pause = 60s
const max_wait_at_start = 30s

// A request reads one version from start to end, and a reload swaps in the next as a whole.
pub shared port Live = Latest { get, set }

pub data Latest { records: Frozen<Records> }

pub fn Latest.get(self) -> Frozen<Records> { @records }

pub fn Latest.set(edit self, take records: Frozen<Records>) { @records = records }

// Reads the first records, from files that have been left alone for one check since they were read.
// There are no earlier ones to go by meanwhile, so the server has to wait.
pub fn load(folder: Path) -> Frozen<Records> {
  deadline = Clock.monotonic() + max_wait_at_start
  var has_logged = false
  loop {
    files = read_files(folder)
    if tasks.sleep(check_interval) is not :woke { fail interrupted() }

    name = files.being_written() else {
      loaded = parse(files)
      unmatched_holds.log(loaded.unmatched.value)
      return loaded.records
    }

    if Clock.monotonic() >= deadline {
      fail settings.invalid("--records", "after {max_wait_at_start}, {name} is still being written")
    }

    if not has_logged { Log.line("waiting for {name}, which is still being written") }
    has_logged = true
  }
}

fn interrupted() -> settings.Invalid {
  settings.invalid("--records", "reading them was interrupted")
}

// Runs until it's canceled.
pub fn follow(folder: Path) {
  var watch = Watch.begin(folder) else return
  var retry: Retry? = none
  while watch.next_files(retry?.at) is some(files) {
    if reload(files) {
      retry = none
    } else {
      drop_withdrawn(files)
      retry = next_retry(retry, Clock.monotonic())
    }
  }
}

// A failed reload is tried again even if the files don't change, since the fault may not be theirs.
data Retry { pause: Duration, at: MonotonicTime }

// Each pause is twice the last, since reading a large broken file takes seconds.
fn next_retry(last: Retry?, now: MonotonicTime) -> Retry {
  pause = min((last?.pause else check_interval) * 2, max_retry_pause)
  Retry { pause, at: now + pause }
}

// Takes up the files, unless one is broken or still being written.
fn reload(files: Files) -> Bool {
  if files.being_written() is not none {
    Log.line("reload: a file is still being written, so only withdrawals are taken up")
    return false
  }

  loaded = parse(files) catch e {
    Log.line("reload: failed, so only withdrawals are taken up: {e}")
    return false
  }

  unmatched_holds.log(loaded.unmatched.value)
  Live.set(loaded.records)
  Log.line("reload: {loaded.records.bundles.size} bundles")
  true
}

data Loaded { records: Frozen<Records>, unmatched: Frozen<List<Hold>> }

// The parsing is done on another thread, so that stations are answered meanwhile.
fn parse(files: Files) -> Loaded {
  bundles_csv = files.bundles.text()
  shades_csv = files.shades.text()
  loaded = cores.compute(() => {
    Parsed { records, holds } = take sheets.parse(bundles_csv, shades_csv)
    unmatched = unmatched_holds.find(holds, records)
    Loaded { records: Frozen.of(records), unmatched: Frozen.of(unmatched) }
  }) catch e {
    fail settings.invalid("--records", "{e}")
  }

  loaded else fail interrupted()
}

fn drop_withdrawn(files: Files) {
  bundles_csv = source_of(files.bundles)
  shades_csv = source_of(files.shades)
  in_use = Live.get()
  kept = cores.compute(() => {
    listing = salvage.listing_in(bundles_csv, shades_csv)
    Frozen.of(withdrawals.apply(in_use.value, listing))
  })

  if kept is some(records) { Live.set(records) }
}

fn source_of(file: Snapshot) -> salvage.Source {
  salvage.Source { text: file.readable_text(), is_being_written: file.is_being_written() }
}
