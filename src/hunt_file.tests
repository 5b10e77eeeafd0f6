import file_details
import system { FakeDisk }
import ./fixtures { named }

with Fs, Disk, FileInfo, FileControl = FakeDisk.new()

// The run is given hunt.log, which begins as a link to real.log.
type Step =
  | save
  | set_byte(at: u8, byte: u8)
  | add_byte(u8)
  | resize(u8)
  | put_back
  | link_to_copy
  | unlink
  | link_back

type Steps = List<Step> where it.size <= 20

fn link_to(target: Path) {
  io.remove("hunt.log")
  file_details.make_symlink(target, "hunt.log")
}

test "whatever is done to the file, a change is saved just if it's as this run left it" (
  steps: Steps,
) {
  real = io.open_to_write("real.log")
  link_to("real.log")
  var (_, hunt) = open("hunt.log", named(["Mill"]))
  var left = real.read_all(), is_linked = true
  for step in steps {
    match step {
      :set_byte(at, byte) => real.write_at(Int(at) % left.size, [byte])
      :add_byte(byte) => real.add([byte])
      :resize(size) => real.resize(size)
      :put_back => {
        real.resize(0)
        real.add(left)
      }
      :link_to_copy => {
        io.save("copy.log", left)
        link_to("copy.log")
        is_linked = false
      }
      :unlink => {
        io.remove("hunt.log")
        is_linked = false
      }
      :link_back => {
        link_to("real.log")
        is_linked = true
      }
      :save if is_linked and real.read_all() == left => {
        expect hunt.save(:undo) is :saved
        left.extend(records.line(:undo))
        expect real.read_all() == left
      }
      :save => {
        changes_before = Fs.changes_tried
        expect hunt.save(:undo) is :failed(why) and why.contains("it has changed")
        expect Fs.changes_tried == changes_before
      }
    }
  }
}

test "a torn end stays in the file if the operator can't be told of it" {
  torn = "{records.heading}\{\"cha"
  io.save("hunt.log", torn)
  Stderr.write.answer_next(:failed(:full))
  expect open("hunt.log", named(["Mill"])) fails io.Error { reason: :full, .. }
  expect io.read_text("hunt.log") == torn
}
