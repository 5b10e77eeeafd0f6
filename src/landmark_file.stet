// Reads the list of landmarks from disk.
import io
import ./landmarks { InvalidList, Landmark }

// The list as it stands now, or why it can't be read or used.
pub port LandmarkSource {
  load() readonly within forever -> loaded(List<Landmark>) | failed(Text)
}

// The path is opened afresh each time, since an editor may put a new file in the old one's place.
pub data LandmarkFile { path: Path }

pub fn LandmarkFile.read(self) -> List<Landmark> {
  claim never uses files except [files.read]
  claim if succeeds {
    any io.read_text(path, _) returned text {
      path.display() == @path.display()
        and landmarks.parse(text) returns known
        and identical(result, known)
    }
  }

  text = io.read_text(@path) catch e { fail InvalidList { message: "{e}" } }
  landmarks.parse(text) catch e { fail InvalidList { message: "{@path}: {e.message}" } }
}

pub LandmarkFile is LandmarkSource {
  fn load(self) -> LandmarkSource.load {
    // A reload gets its list just as a new run does.
    claim never uses files except [files.read]
    claim if result is :loaded(known) {
      any LandmarkFile.read(file) returned listed {
        file.path.display() == @path.display() and identical(known, listed)
      }
    }

    // A pipe or a terminal was used up at the start, and to wait for more would hang the hunt.
    stat = io.stat(@path) catch e { return :failed("{e}") }
    if stat?.kind is some(:pipe | :char_device) {
      return :failed("{@path}: it's a pipe or a device, so it can't be read again")
    }

    :loaded(@read() catch e { return :failed(e.message) })
  }
}
