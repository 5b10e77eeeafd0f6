// Keeps a hunt on disk.
import io
import ./landmarks { Landmark }
import ./logbook { Logbook }
import ./records { InvalidHunt, Record }

// Where each change goes before it's made. After `failed` it isn't in the file, and after
// `in_doubt` it may be.
pub port Journal {
  save(record: Record) keeps within forever -> saved | failed(Text) | in_doubt(Text)
}

// Without --log, nothing is written.
type Nowhere {}

Nowhere is Journal {
  fn save(self, _record: Record) -> Journal.save { :saved }
}

default Journal = Nowhere {}

// The file is locked until this is dropped. `end` is where its last saved line ends.
pub type HuntFile { log: io.Appender, end: Size }

// Cuts off what a crash left, and readies the file for the next line. A run that was killed may
// have left a line that isn't on disk yet, so this syncs even if nothing is wrong.
fn mend(edit log: io.Appender, intact: [u8]) {
  if intact.size < log.size { log.cut_to(intact.size) }
  log.add(records.missing_end(intact))
  log.sync()
}

pub fn open(path: Path, known: [Landmark]) -> (Logbook, HuntFile) {
  // Nothing is written until the whole file has been accepted.
  claim before mend(_, intact) { records.read(known, intact) returned _ }
  claim never uses files except [files.read, io.open_appender, mend, io.remove]

  was_missing = io.stat_no_follow(path) is none
  var log = io.open_appender(path, wait: 0s) catch io.Error { reason: :busy, .. } {
    fail InvalidHunt { message: "it's in use by another run" }
  }

  contents = log.file.read_all()
  intact = contents[..records.intact_size(contents)]
  book = records.read(known, intact)
  mend(edit log, intact) catch e {
    if was_missing and contents.is_empty() { io.remove(path) }
    fail e
  }

  (book, HuntFile { end: log.size, log })
}

// Returns whether the file is now seen to end with its last saved line.
fn HuntFile.drop_unsaved(edit self) -> Bool {
  claim @end == old @end
  claim if result {
    any io.File.size(_) returned size { size == @end }
  }

  {
    @log.cut_to(@end)
    @log.sync()  // Or a power cut could bring the line back.
  } catch _ {}

  (@log.file.size() == @end) catch _ { false }
}

pub HuntFile is Journal {
  fn save(edit self, record: Record) -> Journal.save {
    // It's only called saved once its line has been added and synced.
    claim before io.Appender.add(_, data) { data == records.line(record).bytes }
    claim before io.Appender.sync(_) { io.Appender.add called }
    claim io.Appender.add.calls.size <= 1
    claim if result is :saved { io.Appender.add returned _ and io.Appender.sync returned _ }

    // No saved line is ever cut off.
    claim before io.Appender.cut_to(_, size) { size == old @end }
    claim if result is :saved {
      @end == old @end + records.line(record).size and @end == @log.synced_size
    } else {
      @end == old @end
    }

    // It's only called failed if nothing was written, or the file was then seen to be as before.
    claim if result is :failed(_) {
      io.Appender.add never called or HuntFile.drop_unsaved returned true
    }

    // This clears an earlier failure, and notices if something else has changed the file.
    @log.cut_to(@end) catch e { return :failed("{e}") }
    {
      @log.add(records.line(record))
      @log.sync()
    } catch e {
      return if @drop_unsaved() { :failed("{e}") } else { :in_doubt("{e}") }
    }

    @end = @log.size
    :saved
  }
}
