// Keeps the records in step with their files, which the cutting room changes all day.
import cores
import io
import settings
import ./records { Records }
import ./sheets

const check_interval = 1s

// A request reads one version from start to end, and a reload swaps in the next as a whole.
pub shared port Live = Latest { get, set }

pub data Latest { records: Frozen<Records> }

pub fn Latest.get(self) -> Frozen<Records> { @records }

pub fn Latest.set(edit self, take records: Frozen<Records>) { @records = records }

// The parsing is done on another thread, so that stations are answered meanwhile.
pub fn load(folder: Path) -> Frozen<Records> {
  bundles_csv = io.read_text(bundles_path(folder))
  shades_csv = io.read_text(shades_path(folder))
  records = cores.compute(() => Frozen.of(sheets.parse(bundles_csv, shades_csv))) catch e {
    fail settings.invalid("--records", "{e}")
  }

  records else fail settings.invalid("--records", "reading them was interrupted")
}

// Runs until it's canceled. If a reload fails, that's logged and the last good records stay in use.
pub fn follow(folder: Path) {
  settings.on_reload(
    [bundles_path(folder), shades_path(folder)],
    check_interval,
    _ => load(folder),
    records => Live.set(records),
  )
}

fn bundles_path(folder: Path) -> Path { "{folder}/{sheets.bundles_file}" }

fn shades_path(folder: Path) -> Path { "{folder}/{sheets.shades_file}" }
