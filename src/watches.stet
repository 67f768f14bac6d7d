// Decides when a running server reads its files again. `settings.on_reload` won't do, since it
// reads neither file while one is empty or keeps changing, and a withdrawal in the other would go
// unseen.
import tasks
import ./record_files { Files, Stamps, read_files, stamps_of }

pub const check_interval = 1s
const max_unsettled_checks = 5

pub type Watch {
  folder: Path,
  hangups: Int,  // how many SIGHUPs have been dealt with
  seen: Stamps,  // at the last check

  // The stamps that the files had when they were last read, or none if that isn't known. It isn't
  // at first, so they're read again just after the start. Either may have been replaced while the
  // first records were loading, and no later check would see that as a change.
  last_read: Stamps? = none,
}

// Returns none if it's canceled.
pub fn Watch.begin(folder: Path) -> Watch? {
  // A SIGHUP that came during the start says nothing about a save that has begun since.
  :again(hangups) = Reload.wait(-1) else return none
  Watch { folder, hangups, seen: stamps_of(folder) }
}

// Waits until the files are worth reading, which they are at `retry_at` even if they haven't
// changed. Either may be broken, or still being written. Returns none if it's canceled.
pub fn Watch.next_files(edit self, retry_at: MonotonicTime?) -> Files? {
  cue = try @next_cue(retry_at)
  files = read_files(@folder)
  look_finished = match cue {
    :settled => true
    :never_settled => false

    // A SIGHUP says that the files are ready, but it may have come in the middle of a write.
    :hangup => not files.bundles.stops_mid_line()
  }

  if look_finished and stamps_of(@folder) == @seen {
    @last_read = @seen
    return files
  }

  // What was read may be only part of the files with these stamps, or be newer than they are. So
  // they're read again once they settle.
  @last_read = none

  // The folder may never be quiet, so give the files that were read time to show a write.
  if tasks.sleep(check_interval) is :woke { files } else { none }
}

// Why the files are to be read.
type Cue = hangup | settled | never_settled

// The files are settled once they've stayed the same for one check.
fn Watch.next_cue(edit self, retry_at: MonotonicTime?) -> Cue? {
  var unsettled_checks = 0
  while unsettled_checks < max_unsettled_checks {
    wakening = tasks.limit_waits(check_interval, () => Reload.wait(@hangups))
    if tasks.is_canceled() { return none }

    earlier = replace(edit @seen, stamps_of(@folder))
    if wakening is :again(total) {
      @hangups = total
      return :hangup
    }

    if @seen != earlier {
      unsettled_checks += 1
    } else if @last_read != @seen or (retry_at is some(time) and time <= Clock.monotonic()) {
      return :settled
    }
  }

  :never_settled
}
