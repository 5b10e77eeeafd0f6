// Keeps a hunt on disk.
import io
import ./landmarks { Landmark }
import ./logbook { Logbook }
import ./records { InvalidHunt, Record }

// Where each change goes before it's made.
pub port Journal {
  save(record: Record) keeps within forever -> saved | failed(Text)
}

// Without --log, nothing is written.
type Nowhere {}

Nowhere is Journal {
  fn save(self, _record: Record) -> Journal.save { :saved }
}

default Journal = Nowhere {}

// The file is locked until this is dropped. `end` is where its last saved line ends.
pub type HuntFile { log: io.Appender, end: Size }

// Nothing is written until the whole file has been accepted.
pub fn open(path: Path, known: [Landmark]) -> (Logbook, HuntFile) {
  var log = io.open_appender(path, wait: 0s) catch io.Error { reason: :busy, .. } {
    fail InvalidHunt { message: "it's in use by another run" }
  }

  contents = log.file.read_all()
  intact = contents[..records.intact_size(contents)]
  book = records.read(known, intact)

  // A run that was killed may have left a line that isn't on disk yet, so this always syncs.
  if intact.size < contents.size { log.cut_to(intact.size) }
  log.add(records.missing_end(intact))
  log.sync()
  (book, HuntFile { end: log.size, log })
}

fn HuntFile.append(edit self, line: Str) {
  @log.cut_to(@end)  // An earlier save may have failed.
  @log.add(line)
  @log.sync()
  @end = @log.size
}

// A refused change mustn't come back, even after a power cut.
fn HuntFile.drop_unsaved(edit self) {
  @log.cut_to(@end)
  @log.sync()
}

pub HuntFile is Journal {
  fn save(edit self, record: Record) -> Journal.save {
    @append(records.line(record)) catch e {
      @drop_unsaved() catch _ {}  // The next save tries again.
      return :failed("{e}")
    }

    :saved
  }
}
