// Opens the input, and remembers which file it is, so that the results can spare it.
import io

// It has no `stat` if it's piped to standard input. It has one after `< file`.
pub type InputFile { stat: io.Stat? }

// Opens standard input if there's no path.
pub fn open(path: Path?) -> (io.Reader, InputFile) {
  if path is some(named) {
    return (io.reader(named), InputFile { stat: io.stat(named) })
  }

  stat = redirected_file()
  (io.stdin(), InputFile { stat })
}

fn redirected_file() -> io.Stat? {
  if Stdin.stat_file() is :ok(stat) { return stat }

  // A file passes for a stream if some of it has been read, or if it's open for writing too.
  found = io.stat("/dev/stdin")
  if found?.kind == :file { found } else { none }
}

// Whether the path leads to this file, by any name or link.
pub fn InputFile.is_at(self, path: Path) -> Bool {
  @stat is some(own) and io.stat(path) is some(found) and found.is_same_file(own)
}
