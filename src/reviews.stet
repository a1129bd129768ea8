// Puts the rules together: what became of each email, and how each circuit did.
import unicode
import ./checks { Check }
import ./circuit_names { CircuitKey, CircuitName }
import ./conductors { Conductor }
import ./emails { Email }
import ./fates { Entry, Fate }
import ./limits { Limit }

// `email` is the position of the email that was used. `unread_correction` is that of an unreadable
// one about the same circuit, which may have been meant to replace it.
pub data Checked { name: CircuitName, email: Size, unread_correction: Size?, check: Check }

// There's a fate for each email. The circuits are in order of panel and circuit.
pub data Review { fates: List<Fate>, circuits: List<Checked> }

pub fn review(mail: [Email], known: [Conductor], limit: Limit) -> Review {
  claim result.fates == fates.decide(mail.map(entry_for))
  claim result.fates.size == mail.size
  claim every at, fate in result.fates {
    (fate is :unreadable) == (mail[at].reading is :unreadable(_, _, _))
  }

  // The circuits that are checked are exactly those of the emails that are used.
  claim every at, fate in result.fates {
    (fate is :used) == any checked in result.circuits { checked.email == at }
  }

  claim every checked in result.circuits { is_judged_rightly(checked, mail, limit) }
  claim every checked in result.circuits { has_right_figures(checked, mail, known, limit) }

  // No circuit appears twice, and every readable email's circuit appears, from an email no older.
  claim result.circuits.all_distinct(checked => checked.name.key())
  claim every at, email in mail {
    if email.reading is :readable(sent, circuit) {
      any checked in result.circuits {
        checked.name.key() == circuit.name.key()
          and mail[checked.email].reading is :readable(used_sent, _)
          and (used_sent > sent or (used_sent == sent and checked.email >= at))
      }
    }
  }

  // A circuit gets the out-of-date warning exactly when an unreadable email may correct it.
  claim every checked in result.circuits { is_warned_rightly(checked, mail) }

  // All is well only if no email was unreadable, no point is over and no wire is overloaded.
  claim result.needs_attention() == any at, email in mail {
    match email.reading {
      :unreadable(_, _, _) => true
      :readable(_, circuit) => result.fates[at] is :used and checks.has_fault(circuit.runs, limit)
    }
  }

  decided = fates.decide(mail.map(entry_for))
  unread = latest_unreadable(mail)
  var circuits = List<Checked>()
  for at, email in mail {
    // Stating these here keeps the proof quick.
    invariant every checked in circuits {
      checked.email < at
        and decided[checked.email] is :used
        and mail[checked.email].reading is :readable(_, circuit)
        and checked.name == circuit.name
        and checked.check.has_fault() == checks.has_fault(circuit.runs, limit)
    }

    invariant every checked in circuits { is_warned_rightly(checked, mail) }
    invariant every i in 0..circuits.size {
      every j in 0..i { circuits[i].name.key() != circuits[j].name.key() }
    }

    if decided[at] is :used and email.reading is :readable(sent, circuit) {
      circuits.push(Checked {
        name: circuit.name,
        email: at,
        unread_correction: correction_to(circuit.name, sent, unread),
        check: checks.check(circuit.runs, known, limit),
      })
    }
  }

  circuits.sort_by(checked => (in_order(checked.name.panel), in_order(checked.name.circuit)))
  Review { fates: decided, circuits }
}

// It needs fixing exactly when, by the runs in its email, some point exceeds the limit.
spec fn is_judged_rightly(checked: Checked, mail: [Email], limit: Limit) -> Bool {
  checked.email < mail.size
    and mail[checked.email].reading is :readable(_, circuit)
    and checked.name == circuit.name
    and (checked.check.first_over is not none)
      == any at in 0..circuit.runs.size { checks.is_over_at(circuit.runs, at, limit) }
}

// Its currents, drops, undersized runs and smallest conductors are those of the runs in its email.
spec fn has_right_figures(
  checked: Checked,
  mail: [Email],
  known: [Conductor],
  limit: Limit,
) -> Bool {
  checked.email < mail.size
    and mail[checked.email].reading is :readable(_, circuit)
    and checks.is_check_of(checked.check, circuit.runs, known, limit)
}

spec fn is_warned_rightly(checked: Checked, mail: [Email]) -> Bool {
  checked.email < mail.size
    and mail[checked.email].reading is :readable(sent, _)
    and is_correction(checked.unread_correction, checked.name, sent, mail)
}

spec fn is_correction(choice: Size?, name: CircuitName, sent: Moment, mail: [Email]) -> Bool {
  match choice {
    some(at) => at < mail.size and may_correct(mail[at], name, sent)
    none => every email in mail { not may_correct(email, name, sent) }
  }
}

// Whether the email is unreadable, names this circuit and isn't known to be older than `sent`.
spec fn may_correct(email: Email, name: CircuitName, sent: Moment) -> Bool {
  email.reading is :unreadable(date, about, _)
    and includes(about, name.key())
    and not (date is some(known_date) and known_date < sent)
}

spec fn includes(names: [CircuitName], key: CircuitKey) -> Bool {
  any name in names { name.key() == key }
}

pub fn Review.circuits_to_fix(self) -> List<Checked> {
  claim every checked in @circuits { result.has(checked) == checked.check.needs_fixing() }
  claim every checked in result { @circuits.has(checked) }
  claim result.size == @circuits.count(checked => checked.check.needs_fixing())

  @circuits.filter(checked => checked.check.needs_fixing())
}

pub fn Review.needs_attention(self) -> Bool {
  @fates.has(:unreadable) or @circuits.any(checked => checked.check.has_fault())
}

fn entry_for(email: Email) -> Entry? {
  :readable(sent, circuit) = email.reading else return none
  Entry { circuit: circuit.name.key(), sent }
}

// An unreadable email that names a circuit. One with no date may be later than any other.
data Unread { email: Size, sent: Moment? }

fn Unread.may_follow(self, other: Moment?) -> Bool {
  sent = @sent else return true
  other is some(other_sent) and sent >= other_sent
}

fn latest_unreadable(mail: [Email]) -> Map<CircuitKey, Unread> {
  claim holds_only_unreadable(result, mail) and covers_unreadable(result, mail, mail.size)

  var latest = Map<CircuitKey, Unread>()
  for at, email in mail {
    :unreadable(sent, about, _) = email.reading else continue
    unread = Unread { email: at, sent }
    for index, name in about {
      invariant holds_only_unreadable(latest, mail) and covers_unreadable(latest, mail, at)
      invariant every done in 0..index {
        latest.get(about[done].key()) is some(best) and best.may_follow(sent)
      }

      if latest.get(name.key()) is some(best) and not unread.may_follow(best.sent) { continue }
      latest[name.key()] = unread
    }
  }

  latest
}

// Whether each entry is an unreadable email that names its circuit.
spec fn holds_only_unreadable(latest: Map<CircuitKey, Unread>, mail: [Email]) -> Bool {
  every key, best in latest {
    best.email < mail.size
      and mail[best.email].reading is :unreadable(sent, about, _)
      and includes(about, key)
      and sent == best.sent
  }
}

// Whether each circuit that the first `count` emails name, if unreadable, has an entry no older.
spec fn covers_unreadable(latest: Map<CircuitKey, Unread>, mail: [Email], count: Int) -> Bool {
  require 0 <= count <= mail.size

  every at in 0..count {
    if mail[at].reading is :unreadable(sent, about, _) {
      every name in about {
        latest.get(name.key()) is some(best) and best.may_follow(sent)
      }
    }
  }
}

fn correction_to(name: CircuitName, sent: Moment, unread: Map<CircuitKey, Unread>) -> Size? {
  latest = try unread.get(name.key())
  if latest.may_follow(sent) { latest.email } else { none }
}

// A key that sorts by a name's first number, so that LP-2 comes before LP-10.
fn in_order(name: Str) -> (Text, Int, Text) {
  key = unicode.name_key(name)
  (prefix, rest) = unicode.split_prefix_where(key, c => c is not '0'..='9')
  (digits, _) = unicode.split_prefix_where(rest, c => c is '0'..='9')
  (prefix, digits.size, rest)
}
