// The bearings of one hunt.
import vectors { vec2 }
import ./angles { Accuracy, Bearing }
import ./calls { Call }
import ./landmarks { Landmark }
import ./screening { Outcome }
import ./stansfield { Ray }

// `landmark` is an index in the logbook's landmarks.
pub data Entry { landmark: Size, bearing: Bearing, accuracy: Accuracy }

pub type Change = add(Entry) | undo

pub type Logbook { pub readonly landmarks: List<Landmark>, pub readonly entries: List<Entry> = [] }
  // Every bearing is from a landmark in the list.
  claim every entry in @entries { entry.landmark < @landmarks.size }

// `rivals` has the names that fit the fragment, best first. There are none, or several.
pub data NotPicked { fragment: Text, rivals: List<Text> }

// The call's bearing may be part of a name that fits it.
pub data BearingInName {}

pub fn Logbook.new(take known: List<Landmark>) -> Logbook { Logbook { landmarks: known } }

pub fn Logbook.entry_for(self, call: Call) -> Entry {
  claim if landmarks.pick(@landmarks, call.fragment) is :one(landmark)
      and not call.may_lack_accuracy(@landmarks) {
    succeeds and result == Entry { landmark, bearing: call.bearing, accuracy: call.accuracy }
  } else {
    fails
  }

  match landmarks.pick(@landmarks, call.fragment) {
    :one(_) if call.may_lack_accuracy(@landmarks) => fail BearingInName {}
    :one(landmark) => Entry { landmark, bearing: call.bearing, accuracy: call.accuracy }
    :several(rivals) => fail NotPicked {
      fragment: call.fragment,
      rivals: rivals.map(index => @landmarks[index].name),
    }
    :no_match => fail NotPicked { fragment: call.fragment, rivals: [] }
  }
}

pub fn Logbook.allows(self, change: Change) -> Bool {
  match change {
    :add(entry) => entry.landmark < @landmarks.size
    :undo => not @entries.is_empty()
  }
}

// This log is what the change makes of the one before it.
pub spec fn Logbook.follows(self, before: Logbook, change: Change) -> Bool {
  identical(@landmarks, before.landmarks) and before.allows(change) and match change {
    :add(entry) => @entries == before.entries + [entry]
    :undo => @entries == before.entries[..before.entries.size - 1]
  }
}

pub fn Logbook.apply(edit self, change: Change) {
  require @allows(change)
  claim @follows(old self, change)

  match change {
    :add(entry) => @entries.push(entry)
    :undo => _ = @entries.pop()
  }
}

pub fn Logbook.ray(self, entry: Entry) -> Ray {
  landmark = @landmarks[entry.landmark]
  Ray(vec2(F64(landmark.east), F64(landmark.north)), entry.bearing, entry.accuracy)
}

pub fn Logbook.solve(self) -> Outcome {
  // Every bearing in the log is judged afresh, and no earlier verdict counts.
  claim identical(result, screening.solve(@entries.map(entry => @ray(entry))))

  screening.solve(@entries.map(entry => @ray(entry)))
}
