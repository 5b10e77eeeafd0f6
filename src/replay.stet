// Rebuilds the log from a saved hunt, by making its changes again.
import ./landmarks { Landmark }
import ./logbook { Logbook, StillNeeded }
import ./records { InvalidHunt, Record, change_of, nonsense_at }

// `contents` is the intact part of the file.
pub fn restore(known: [Landmark], contents: [u8]) -> Logbook {
  saved = records.parse(contents)

  // Every line has to make sense, even one that was undone and whose landmark has gone since. So
  // they're all tried on the file's own names first.
  _ = apply_all(names_in(saved).map(name => Landmark { name, east: 0.0, north: 0.0 }), saved)

  standing = not_undone(saved)
  gone = names_in(standing).filter(name => not known.any(landmark => landmark.name == name))
  if not gone.is_empty() {
    fail InvalidHunt { message: "{StillNeeded { names: gone }}" }
  }

  apply_all(known, standing)
}

fn apply_all(known: [Landmark], saved: [Record]) -> Logbook {
  var book = Logbook(known)
  for index, record in saved {
    change = change_of(book, record) else fail nonsense_at(index)
    if not book.allows(change) { fail nonsense_at(index) }
    book.apply(change)
  }

  book
}

fn names_in(saved: [Record]) -> List<Text> {
  var names = Set<Text>()
  for record in saved {
    if record is :add(bearing) | :correct(bearing) { _ = names.add(bearing.landmark) }
  }

  names.keys()
}

fn not_undone(saved: [Record]) -> List<Record> {
  var standing = List<Record>()
  for record in saved {
    if record is :undo { _ = standing.pop() } else { standing.push(record) }
  }

  standing
}
