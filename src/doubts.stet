// Finds the late entries that may overrule or double another. The book can't settle these, so
// they're counted as they're written, and the report asks the foreman to check them.
import time { Date }
import ./book { Action, Entry }

// What an entry tells of its day. Only one entry should usually tell it.
type Topic = place_of(herd: Text) | stock(Action)

fn topic_of(action: Action) -> Topic? {
  match action {
    :move(herd, _) => :place_of(herd)
    :bought_in(herd, _, heads) => :stock(:bought(herd, heads))
    :born(_, _) | :bought(_, _) | :sold(_, _) | :died(_, _) | :reclass(_, _) => :stock(action)
    :split(_, _, _) | :mix(_, _) | :open(_) | :close(_) => none
  }
}

// README.md's rule for two entries of one day.
spec fn clashes(late: Action, above: Action) -> Bool {
  match late {
    :move(herd, _) => above is :move(other_herd, _) and other_herd == herd
    :bought(herd, heads) | :bought_in(herd, _, heads) => above is :bought(other_herd, other_heads)
        | :bought_in(other_herd, _, other_heads)
      and other_herd == herd
      and other_heads == heads
    :born(_, _) | :sold(_, _) | :died(_, _) | :reclass(_, _) => above == late
    else => false
  }
}

// The nearest of the entries above that a late one clashes with.
spec fn rival_among(above: [Entry], entry: Entry) -> Int? {
  if entry.entered <= entry.happened { return none }
  above.find_last_where(
    other => other.happened == entry.happened and clashes(entry.action, other.action)
  )
}

// For each entry, the position of the one that it may overrule or double, if there is one.
pub fn rivals(entries: [Entry]) -> List<Size?> {
  claim result.size == entries.size
  claim every at, rival in result { rival == rival_among(entries[..at], entries[at]) }

  var latest = Map<(Date, Topic), Size>(), found = List<Size?>()
  for at, entry in entries {
    invariant found.size == at
    invariant every done, rival in found { rival == rival_among(entries[..done], entries[done]) }
    invariant every key: (Date, Topic) {
      latest.get(key) == entries[..at].find_last_where(
        other => other.happened == key.0 and topic_of(other.action) == key.1
      )
    }

    var rival: Size? = none
    if topic_of(entry.action) is some(topic) {
      key = (entry.happened, topic)
      if entry.entered > entry.happened { rival = latest.get(key) }
      latest[key] = at
    }

    found.push(rival)
  }

  found
}
