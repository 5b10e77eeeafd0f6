// The bearings of one hunt.
import vectors { vec2 }
import ./angles { Accuracy, Bearing }
import ./calls { Call }
import ./forgotten_accuracy { bearing_in_name, may_lack_accuracy }
import ./geometry { Ray }
import ./landmarks { Landmark }
import ./picking
import ./screening { Outcome }

// `landmark` is an index in the logbook's landmarks.
pub data Entry { landmark: Size, bearing: Bearing, accuracy: Accuracy, is_struck: Bool = false }

// An index is a place in the logbook's entries.
pub type Change = add(Entry) | strike(index: Size) | correct(index: Size, entry: Entry) | undo

// What a change did, as far as undo needs to know.
pub type Edit = added | replaced(index: Size, was: Entry)

// `edits` has the changes that haven't been undone, oldest first.
pub type Logbook {
  pub readonly landmarks: List<Landmark>,
  pub readonly entries: List<Entry> = [],
  pub readonly edits: List<Edit> = [],
}
  // Every bearing is from a landmark in the list, and so is any that undo could bring back.
  claim every entry in @entries { entry.landmark < @landmarks.size }
  claim every done in @edits {
    if done is :replaced(_, was) { was.landmark < @landmarks.size }
  }

  // Undo can go on until the log is empty.
  claim @entries.size == @edits.count(done => done is :added)

// `rivals` has the names that fit the fragment, best first. There are none, or several.
pub data NotPicked { fragment: Text, rivals: List<Text> }

// A new list lacks these names, which the log has or undo could bring back.
pub data StillNeeded { names: List<Text> }

pub StillNeeded is Shown {
  fn text(self) -> Text {
    quoted = @names.map(name => "\"{name}\"").join(", ")
    "the hunt needs landmarks that are no longer listed: {quoted}"
  }
}

pub fn Logbook.new(take known: List<Landmark>) -> Logbook { Logbook { landmarks: known } }

pub fn Logbook.entry_for(self, call: Call) -> Entry {
  claim if picking.pick(@landmarks, call.fragment) is :one(landmark)
      and not may_lack_accuracy(call, @landmarks) {
    succeeds and result == Entry { landmark, bearing: call.bearing, accuracy: call.accuracy }
  } else {
    fails
  }

  match picking.pick(@landmarks, call.fragment) {
    :one(_) if bearing_in_name(call, @landmarks) is some(doubt) => fail doubt
    :one(landmark) => Entry { landmark, bearing: call.bearing, accuracy: call.accuracy }
    :several(rivals) => fail NotPicked {
      fragment: call.fragment,
      rivals: rivals.map(index => @landmarks[index].name),
    }
    :no_match => fail NotPicked { fragment: call.fragment, rivals: [] }
  }
}

pub fn Logbook.allows(self, change: Change) -> Bool {
  match change {
    :add(entry) => entry.landmark < @landmarks.size and not entry.is_struck
    :strike(index) => index < @entries.size and not @entries[index].is_struck
    :correct(index, entry) =>
      index < @entries.size and entry.landmark < @landmarks.size and not entry.is_struck
    :undo => not @entries.is_empty()
  }
}

// Undoing this log's last change gives the earlier log.
spec fn Logbook.undoes_to(self, earlier: Logbook) -> Bool {
  @edits.last() is some(last) and earlier.edits == @edits[..@edits.size - 1] and match last {
    :added => not @entries.is_empty() and earlier.entries == @entries[..@entries.size - 1]
    :replaced(index, was) =>
      index < @entries.size and earlier.entries == @entries.with_item_at(index, was)
  }
}

// This log is what the change makes of the one before it.
pub spec fn Logbook.follows(self, before: Logbook, change: Change) -> Bool {
  identical(@landmarks, before.landmarks)
    and before.allows(change)
    and (change is :undo or @undoes_to(before))
    and match change {
      :add(entry) => @entries == before.entries + [entry]
      :strike(index) => @entries
        == before.entries.with_item_at(index, Entry { ..before.entries[index], is_struck: true })
      :correct(index, entry) => @entries == before.entries.with_item_at(index, entry)
      :undo => before.undoes_to(self)
    }
}

// Undo leaves the log exactly as it was before the change that it takes back. That includes what's
// left to undo, so the same goes for the change before that.
pub proof fn undo_is_exact(before: Logbook, change: Change, after: Logbook, undone: Logbook) {
  require change is not :undo, after.follows(before, change), undone.follows(after, :undo)
  claim identical(undone, before)
}

pub fn Logbook.apply(edit self, change: Change) {
  require @allows(change)
  claim @follows(old self, change)

  match change {
    :add(entry) => {
      @entries.push(entry)
      @edits.push(:added)
    }
    :strike(index) => {
      @edits.push(:replaced(index, @entries[index]))
      @entries[index].is_struck = true
    }
    :correct(index, entry) => @edits.push(:replaced(index, replace(edit @entries[index], entry)))
    :undo => match @edits.pop() else panic("each bearing was added by a change") {
      :added => _ = @entries.pop()
      :replaced(index, was) => @entries[index] = was
    }
  }
}

// The log's bearings, and then those that undo could bring back.
fn Logbook.reachable(self) -> List<Entry> {
  @entries + @edits.filter_map(done => if done is :replaced(_, was) { was } else { none })
}

fn Logbook.name_of(self, entry: Entry) -> Str { @landmarks[entry.landmark].name }

// The same bearing, from the landmark in `known` that has that very name.
fn Logbook.carried_over(self, entry: Entry, known: [Landmark]) -> Entry {
  index = known.find_where(landmark => landmark.name == @name_of(entry))
  Entry { ..entry, landmark: index else panic("the name is still listed") }
}

spec fn Logbook.is_listed(self, entry: Entry, known: [Landmark]) -> Bool {
  any landmark in known { landmark.name == @landmarks[entry.landmark].name }
}

// The list has the very name of each bearing that the log has, or that undo could bring back.
pub spec fn Logbook.can_use(self, known: [Landmark]) -> Bool {
  (every entry in @entries { @is_listed(entry, known) }) and every done in @edits {
    if done is :replaced(_, was) { @is_listed(was, known) }
  }
}

spec fn Logbook.is_same_bearing(self, entry: Entry, before: Logbook, was: Entry) -> Bool {
  entry == Entry { ..was, landmark: entry.landmark }
    and @landmarks.get(entry.landmark)?.name == before.landmarks.get(was.landmark)?.name
}

// The logs have the same bearings from the same names, and the same changes left to undo.
pub spec fn Logbook.is_same_hunt(self, before: Logbook) -> Bool {
  @entries.size == before.entries.size
    and @edits.size == before.edits.size
    and (every index, entry in @entries { @is_same_bearing(entry, before, before.entries[index]) })
    and every place, done in @edits {
      match (done, before.edits[place]) {
        (:added, :added) => true
        (:replaced(index, entry), :replaced(old_index, was)) =>
          index == old_index and @is_same_bearing(entry, before, was)
        else => false
      }
    }
}

// A new list doesn't get in undo's way: it takes back the change before that, and keeps the list.
pub proof fn undo_passes_over_a_new_list(
  before: Logbook,
  change: Change,
  after: Logbook,
  relisted: Logbook,
  undone: Logbook,
) {
  require change is not :undo, after.follows(before, change)
  require relisted.is_same_hunt(after), undone.follows(relisted, :undo)
  claim undone.is_same_hunt(before) and identical(undone.landmarks, relisted.landmarks)
}

// The same hunt, with another list of landmarks.
pub fn Logbook.with_landmarks(self, known: [Landmark]) -> Logbook {
  claim succeeds == @can_use(known)
  claim if succeeds {
    identical(result.landmarks[..], known) and result.is_same_hunt(self)
  }

  var gone = List<Text>()
  for entry in @reachable() {
    if not known.any(landmark => landmark.name == @name_of(entry)) {
      _ = gone.push_unique(@name_of(entry))
    }
  }

  if not gone.is_empty() { fail StillNeeded { names: gone } }

  Logbook {
    landmarks: known,
    entries: @entries.map(entry => @carried_over(entry, known)),
    edits: @edits.map(done => match done {
      :added => Edit.added
      :replaced(index, was) => Edit.replaced(index, @carried_over(was, known))
    }),
  }
}

// The indexes of the bearings that aren't struck. Only these have a part in the report.
pub fn Logbook.unstruck(self) -> List<Size> {
  claim result == range_list(0, @entries.size).filter(index => not @entries[index].is_struck)

  var indexes = List<Size>()
  for index, entry in @entries {
    if not entry.is_struck { indexes.push(index) }
  }

  indexes
}

pub fn Logbook.ray(self, entry: Entry) -> Ray {
  landmark = @landmarks[entry.landmark]
  Ray(vec2(F64(landmark.east), F64(landmark.north)), entry.bearing, entry.accuracy)
}

// A solution's `used` has an item for each unstruck bearing.
pub fn Logbook.solve(self) -> Outcome {
  // Every unstruck bearing is judged afresh, in order, and nothing else counts.
  claim identical(
    result,
    screening.solve(@entries.filter(entry => not entry.is_struck).map(entry => @ray(entry))),
  )

  screening.solve(@entries.filter(entry => not entry.is_struck).map(entry => @ray(entry)))
}
