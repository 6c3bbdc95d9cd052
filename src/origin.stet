// Where the game comes from.
import io

pub type Origin =
  | named(Path)
  | redirected(io.File)  // by `< GAME`
  | stream               // any other standard input

// `path` is none for standard input. Opening a file that's redirected there uses it up.
pub fn Origin.open(path: Path?) -> Origin {
  if path is some(name) { return :named(name) }
  redirected = io.open_stdin() catch _ { none }  // Any problem is reported when the stream is read.
  if take redirected is some(file) { :redirected(file) } else { :stream }
}

pub fn Origin.read(self) -> List<u8> {
  match self {
    :named(path) => io.reader(path).read_all()
    :redirected(file) => file.read_all()
    :stream => io.stdin().read_all()
  }
}

// A stream may still be a file, if that's partly read or is open for writing too.
pub fn Origin.stat(self) -> io.Stat? {
  match self {
    :named(path) => io.stat(path)
    :redirected(file) => file.stat()
    :stream => io.stat("/dev/stdin")
  }
}
