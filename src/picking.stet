// Picks a landmark by part of its name, for a bearing or for Tab.
import ./landmarks { Landmark }
import ./matching { Fit, Typed }

// An index is a place in the list. The rivals in `several` come best first.
pub type Pick = one(Size) | several(List<Size>) | no_match

// Picks the one name that fits best. A better fuzzy score alone never decides, since a wrong
// landmark would quietly spoil the fix.
pub fn pick(landmarks: [Landmark], fragment: Str) -> Pick {
  spec fits = landmarks.map(landmark => Int(Typed(fragment).fit(landmark.name)))

  // It never guesses: every other name fits worse than the one that's picked.
  claim if result is :one(picked) {
    picked < landmarks.size
      and fits[picked] > Int(Fit.not_at_all)
      and every other in 0..landmarks.size {
        if other != picked { fits[other] < fits[picked] }
      }
  }

  // Each number that was typed is a whole number in the name that's picked.
  claim if result is :one(picked) { Typed(fragment).is_numbered_as(landmarks[picked].name) }

  // It gives up only if no name fits, or if two fit equally well and none fits better.
  claim (result is :no_match) == every fit in fits { fit == Int(Fit.not_at_all) }
  claim if result is :several(rivals) {
    rivals.size >= 2 and rivals[0] != rivals[1] and every rival in rivals {
      rival < landmarks.size and every fit in fits { fit <= fits[rival] }
    }
  }

  typed = Typed(fragment)
  var best = Fit.not_at_all, closest = List<Size>()
  for index, landmark in landmarks {
    invariant every done in 0..index { fits[done] <= Int(best) }

    // No rival is left out, so one that's alone really is the best.
    invariant every done in 0..index {
      if fits[done] == Int(best) { closest.has(done) }
    }

    invariant every rival in closest { rival < index and fits[rival] == Int(best) }
    invariant every later in 0..closest.size {
      every earlier in 0..later { closest[earlier] < closest[later] }
    }

    invariant best is :not_at_all or not closest.is_empty()

    if best is :whole and not typed.is_whole(landmark.name) { continue }  // This saves time.
    fit = typed.fit(landmark.name)
    if Int(fit) > Int(best) {
      best = fit
      closest.clear()
    }

    if fit == best { closest.push(index) }
  }

  if best is :not_at_all { return :no_match }
  if closest is [index] { return :one(index) }
  :several(closest.sorted_by(index => typed.rank(landmarks[index].name)))
}

// The landmarks that the fragment could be finished as, best first. There's just one if it would be
// picked, or if it fits best once a number at the fragment's very end may go on.
pub fn completions(landmarks: [Landmark], fragment: Str) -> List<Size> {
  if pick(landmarks, fragment) is :one(index) { return [index] }

  typed = Typed.before_cursor(fragment)
  rivals = typed.suggestions(landmarks)
  if not typed.has_unfinished_number() { return rivals }

  fits = rivals.map(index => Int(typed.fit(landmarks[index].name)))
  best = fits.find_max_by(fit => fit) else return []
  if fits.count(fit => fit == fits[best]) == 1 { [rivals[best]] } else { rivals }
}
