// The bearings of one hunt.
import vectors { vec2 }
import ./angles { Accuracy, Bearing }
import ./calls { Call }
import ./landmarks { Landmark }
import ./screening { Outcome }
import ./stansfield { Ray }

// `landmark` is an index in the logbook's landmarks.
pub data Entry { landmark: Size, bearing: Bearing, accuracy: Accuracy }

pub type Logbook { pub readonly landmarks: List<Landmark>, pub readonly entries: List<Entry> = [] }
  // Every bearing is from a landmark in the list.
  claim every entry in @entries { entry.landmark < @landmarks.size }

// `rivals` has the names that fit the fragment, best first. There are none, or several.
pub data NotPicked { fragment: Text, rivals: List<Text> }

// The call's bearing may be part of a name that fits it.
pub data BearingInName {}

pub fn Logbook.new(take known: List<Landmark>) -> Logbook { Logbook { landmarks: known } }

pub fn Logbook.enter(edit self, call: Call) {
  claim identical(@landmarks, old @landmarks)
  claim if landmarks.pick(@landmarks, call.fragment) is :one(landmark)
      and not call.may_lack_accuracy(@landmarks) {
    succeeds
      and @entries
        == old @entries + [Entry { landmark, bearing: call.bearing, accuracy: call.accuracy }]
  } else {
    fails and @entries == old @entries
  }

  match landmarks.pick(@landmarks, call.fragment) {
    :one(_) if call.may_lack_accuracy(@landmarks) => fail BearingInName {}
    :one(landmark) =>
      @entries.push(Entry { landmark, bearing: call.bearing, accuracy: call.accuracy })
    :several(rivals) => fail NotPicked {
      fragment: call.fragment,
      rivals: rivals.map(index => @landmarks[index].name),
    }
    :no_match => fail NotPicked { fragment: call.fragment, rivals: [] }
  }
}

pub fn Logbook.remove_last(edit self) {
  require not @entries.is_empty()
  claim identical(@landmarks, old @landmarks)
  claim @entries == (old @entries)[..old @entries.size - 1]

  _ = @entries.pop()
}

pub fn Logbook.ray(self, entry: Entry) -> Ray {
  landmark = @landmarks[entry.landmark]
  Ray(vec2(F64(landmark.east), F64(landmark.north)), entry.bearing, entry.accuracy)
}

pub fn Logbook.solve(self) -> Outcome {
  // Every bearing in the log is judged afresh, and no earlier verdict counts.
  claim identical(result, screening.solve(@entries.map(entry => @ray(entry))))

  screening.solve(@entries.map(entry => @ray(entry)))
}
