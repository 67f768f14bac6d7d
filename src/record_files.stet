// The two files in the records folder, and how to tell that one has changed.
import file_details
import io
import system { FileTime }
import ./sheets
import ./snapshots { Snapshot }

pub data Files { bundles: Snapshot, shades: Snapshot }

pub fn read_files(folder: Path) -> Files {
  Files { bundles: Snapshot.of(bundles_path(folder)), shades: Snapshot.of(shades_path(folder)) }
}

// Names a file that may have been written to since it was read.
pub fn Files.being_written(self) -> Str? {
  if @bundles.is_being_written() { return sheets.bundles_file }
  if @shades.is_being_written() { sheets.shades_file } else { none }
}

// These change when a file does. One that's missing or out of reach has none.
pub data Stamps { bundles: Stamp?, shades: Stamp? }

// A writer can put the modification time back, but not the time of the last change.
pub data Stamp { stat: io.Stat, changed: FileTime }

pub fn stamps_of(folder: Path) -> Stamps {
  Stamps {
    bundles: stamp_of(bundles_path(folder)) catch _ { none },
    shades: stamp_of(shades_path(folder)) catch _ { none },
  }
}

fn stamp_of(path: Path) -> Stamp? {
  metadata = try file_details.metadata(path, follow: true)
  Stamp { stat: try io.stat(path), changed: metadata.changed }
}

fn bundles_path(folder: Path) -> Path { "{folder}/{sheets.bundles_file}" }

fn shades_path(folder: Path) -> Path { "{folder}/{sheets.shades_file}" }
