// Keeps a hunt on disk.
import io
import unix { Stderr }
import ./landmarks { Landmark }
import ./logbook { Logbook }
import ./messages { warn_or_fail }
import ./records { InvalidHunt, Record }
import ./replay
import ./torn_ends

// Where each change goes before it's made. After `failed` it isn't in the file, and after
// `in_doubt` it may be.
pub port Journal {
  save(record: Record) keeps within forever -> saved | failed(Text) | in_doubt(Text)
}

// Without --log, nothing is written.
type Nowhere {}

Nowhere is Journal {
  fn save(self, _record: Record) -> Journal.save { :saved }
}

default Journal = Nowhere {}

// The file is locked until this is dropped. `contents` is what this run last left in it.
pub type HuntFile { path: Path, log: io.Appender, contents: List<u8> }

// Cuts off what a crash left, readies the file for the next line, and returns what it then holds.
fn mend(edit log: io.Appender, intact: [u8], torn: [u8]) -> List<u8> {
  if not torn.is_empty() { log.cut_to(intact.size) }
  end = torn_ends.missing_end(intact)
  log.add(end)
  log.sync()  // Even if nothing was wrong, a killed run may have left a line that isn't on disk.
  concat([intact, end])
}

pub fn open(path: Path, known: [Landmark]) -> (Logbook, HuntFile) {
  // Nothing is written until the whole file has been accepted.
  claim before mend(_, intact, _) { replay.restore(known, intact) returned _ }
  claim never uses files except [files.read, io.open_appender, mend, io.remove]

  // Nothing is cut from the file until the operator has been told of just those bytes.
  claim before io.Appender.cut_to(_, _) { Stderr.write returned :done }
  claim before io.Appender.cut_to(_, size) {
    any io.File.read_all(_, _) returned found {
      any warn_or_fail(_, notice) returned _ {
        size <= found.size and notice == torn_ends.torn_notice(found[..size], found[size..])
      }
    }
  }

  was_missing = io.stat_no_follow(path) is none
  var log = io.open_appender(path, wait: 0s) catch io.Error { reason: :busy, .. } {
    fail InvalidHunt { message: "it's in use by another run" }
  }

  contents = log.file.read_all()
  intact = contents[..torn_ends.intact_size(contents)]
  torn = contents[intact.size..]
  book = replay.restore(known, intact)
  if not torn.is_empty() { warn_or_fail(path, torn_ends.torn_notice(intact, torn)) }
  mended = mend(edit log, intact, torn) catch e {
    if was_missing and contents.is_empty() { io.remove(path) }
    fail e
  }

  (book, HuntFile { path, log, contents: mended })
}

// The Appender doesn't notice an edit that keeps the size, and notices the rest only once it has
// written. The bytes are compared, since an edit can keep the file's time, and a touch changes it.
fn HuntFile.is_as_left(self) -> Bool {
  claim never uses files except [files.read]
  claim if succeeds and result {
    any io.File.read_all(file, _) returned found {
      file.name == @log.file.name and found == @contents
    }
  }

  held = @log.file.stat()
  named = io.stat(@path) else return false
  named.is_same_file(held) and held.size == @contents.size and @log.file.read_all() == @contents
}

// Once a sync has failed, the Appender refuses every `add` until it has been cut. The last save may
// have left it so, since `drop_unsaved` ends with a sync too, and then no change could be saved
// again when the disk recovers. A cut to the size that the file already has removes nothing.
fn HuntFile.clear_failed_sync(edit self) { @log.cut_to(@contents.size) }

// Returns whether the file is now seen to end with its last saved line.
fn HuntFile.drop_unsaved(edit self) -> Bool {
  claim @contents == old @contents
  claim if result {
    any io.File.size(_) returned size { size == @contents.size }
  }

  {
    @log.cut_to(@contents.size)
    @log.sync()  // Or a power cut could bring the line back.
  } catch _ {}

  (@log.file.size() == @contents.size) catch _ { false }
}

pub HuntFile is Journal {
  fn save(edit self, record: Record) -> Journal.save {
    // It's only called saved once its line has been added and synced.
    claim before io.Appender.add(_, data) { data == records.line(record).bytes }
    claim before io.Appender.sync(_) { io.Appender.add called }
    claim io.Appender.add.calls.size <= 1
    claim if result is :saved { io.Appender.add returned _ and io.Appender.sync returned _ }

    // Nothing is written until the file has been seen to hold just what this run left there.
    claim before io.Appender.add(_, _) { HuntFile.is_as_left returned true }
    claim before io.Appender.cut_to(_, _) { HuntFile.is_as_left returned true }
    claim never uses files except [
      files.read,
      io.Appender.add,
      io.Appender.cut_to,
      io.Appender.sync,
    ]

    // No saved line is ever cut off.
    claim before io.Appender.cut_to(_, size) { size == old @contents.size }
    claim if result is :saved {
      @contents == old @contents + records.line(record).bytes and @contents.size == @log.synced_size
    } else {
      @contents == old @contents
    }

    // It's only called failed if nothing was written, or the file was then seen to be as before.
    claim if result is :failed(_) {
      io.Appender.add never called or HuntFile.drop_unsaved returned true
    }

    {
      if not @is_as_left() { fail @log.file.error(:changed) }
      @clear_failed_sync()
    } catch e {
      return :failed("{e}")
    }

    line = records.line(record)
    {
      @log.add(line)
      @log.sync()
    } catch e {
      return if @drop_unsaved() { :failed("{e}") } else { :in_doubt("{e}") }
    }

    @contents.extend(line)
    :saved
  }
}
