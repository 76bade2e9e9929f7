// A file that several cores can read pieces of.
import io

// A small file is read whole, and so is anything that can only be read once, such as a pipe.
pub type Source = opened(io.File, io.Stat) | held(List<u8>)

pub const usual_largest_held = 1 << 18

pub fn open(path: Path, largest_held: Size = usual_largest_held) -> Source {
  // If this fails then so does the read, which says why.
  found = io.stat(path) catch _ { none }
  if found is some(stat) and stat.kind is :file and stat.size > largest_held {
    file = io.open(path)
    current = file.stat()
    return :opened(file, current)
  }

  :held(io.read(path))
}

pub fn Source.size(self) -> Size {
  match self {
    :opened(_, stat) => stat.size
    :held(bytes) => bytes.size
  }
}

// Returns none if the file ends first.
pub fn Source.read(self, at: Size, size: Size) -> List<u8>? {
  match self {
    :opened(file, _) => file.read_exact(at, size)
    :held(bytes) => copy try bytes.slice(at, at + size)
  }
}

pub fn Source.starts_with(self, prefix: [u8]) -> Bool {
  @read(0, prefix.size) is some(start) and start == prefix
}

// Returns false if the file ends first.
pub fn Source.read_into(self, at: Size, edit buffer: [u8]) -> Bool {
  match self {
    :opened(file, _) => file.read_at(at, edit buffer) == buffer.size
    :held(bytes) => {
      buffer.copy_from(bytes.slice(at, at + buffer.size) else return false)
      true
    }
  }
}

// Returns whether pieces that were read at different times may not fit together.
pub fn Source.has_changed(self) -> Bool { self is :opened(file, stat) and file.stat() != stat }

// Reads all of it into memory, if it isn't there yet. `path` is the one that it was opened by.
pub fn Source.hold(edit self, path: Path) {
  if self is :opened(_, _) { self = :held(io.read(path)) }
}

pub fn Source.held_bytes(self) -> [u8] {
  require self is :held(_)

  :held(bytes) = self else panic("it's required")
  bytes
}
