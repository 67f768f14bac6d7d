// What a file held when it was read. The file is kept open, since that tells one that's still being
// written from a whole one that has since had another renamed over it.
import io

pub type Snapshot = opened(file: io.File, stat: io.Stat, bytes: List<u8>) | unreadable(io.Error)

pub fn Snapshot.of(path: Path) -> Snapshot {
  {
    file = io.open(path)
    stat = file.stat()
    bytes = file.read_all()
    Snapshot.opened(file, stat, bytes)
  } catch e {
    :unreadable(e)
  }
}

pub fn Snapshot.text(self) -> Str fails io.Error {
  match self {
    :opened(file, _, bytes) => bytes.utf8() else fail file.error(:not_utf8)
    :unreadable(e) => fail e
  }
}

// A file that can't be read, for whatever reason, bears nothing out.
pub fn Snapshot.readable_text(self) -> Text {
  match self {
    :opened(_, _, bytes) => bytes.utf8_lossy()
    :unreadable(_) => ""
  }
}

pub fn Snapshot.stops_mid_line(self) -> Bool {
  self is :opened(_, _, bytes) and bytes.last() is some(byte) and byte != '\n'
}

// Whether the file may have been written to since the snapshot was taken.
pub fn Snapshot.is_being_written(self) -> Bool {
  match self {
    :opened(file, stat, _) => (file.stat() != stat) catch _ { true }
    :unreadable(e) => e.reason is :changed  // It never stayed the same for a whole read.
  }
}
