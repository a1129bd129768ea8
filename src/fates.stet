// Decides which email is used for each circuit. An email is known by its position in the file.
import ./circuit_names { CircuitKey }

// What the decision needs to know of a readable email.
pub data Entry { circuit: CircuitKey, sent: Moment }

pub type Fate = used | superseded(by: Size) | unreadable

// Whether both emails are readable and about the same circuit.
pub spec fn are_rivals(entries: [Entry?], a: Int, b: Int) -> Bool {
  entries.get(a) is some(some(x)) and entries.get(b) is some(some(y)) and x.circuit == y.circuit
}

// Whether a was sent after b, or at the same time and saved after it.
pub spec fn is_later(entries: [Entry?], a: Int, b: Int) -> Bool {
  entries.get(a) is some(some(x))
    and entries.get(b) is some(some(y))
    and (x.sent > y.sent or (x.sent == y.sent and a > b))
}

// Returns the fate of each email. An unreadable one has no entry.
pub fn decide(entries: [Entry?]) -> List<Fate> {
  claim result.size == entries.size
  claim every at, fate in result { (fate is :unreadable) == (entries[at] is none) }
  claim every at, fate in result {
    if fate is :superseded(by) {
      are_rivals(entries, by, at) and is_later(entries, by, at) and result[by] is :used
    }
  }

  // Stale details are never used, and no circuit is checked twice.
  claim every at, fate in result {
    every other in 0..entries.size {
      if fate is :used and other != at and are_rivals(entries, at, other) {
        is_later(entries, at, other) and result[other] is not :used
      }
    }
  }

  latest = latest_by_circuit(entries)
  List.filled_by(entries.size, at => {
    entry = entries[at] else return Fate.unreadable
    winner = latest.get(entry.circuit) else panic("every readable email's circuit has a latest")
    if winner.at == at { :used } else { :superseded(winner.at) }
  })
}

data Latest { at: Size, sent: Moment }

fn latest_by_circuit(entries: [Entry?]) -> Map<CircuitKey, Latest> {
  var latest = Map<CircuitKey, Latest>()
  for at, maybe in entries {
    invariant every circuit, best in latest {
      best.at < at and entries[best.at] == Entry { circuit, sent: best.sent }
    }

    invariant every done in 0..at {
      if entries[done] is some(entry) {
        latest.get(entry.circuit) is some(best)
          and (best.at == done or is_later(entries, best.at, done))
      }
    }

    entry = maybe else continue
    if latest.get(entry.circuit) is some(best) and best.sent > entry.sent { continue }
    latest[entry.circuit] = Latest { at, sent: entry.sent }
  }

  latest
}
