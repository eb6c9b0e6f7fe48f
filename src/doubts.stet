// Finds the late entries that may overrule or double another. The book can't settle these, so
// they're counted as they're written, and the report asks the foreman to check them.
import time { Date }
import ./book { Action, Entry }

// What an entry tells of its day. Only one entry should usually tell it.
type Topic = place_of(herd: Text) | stock(Action)

fn topic_of(action: Action) -> Topic? {
  match action {
    :move(herd, _) => :place_of(herd)
    :bought_in(herd, _, heads) => :stock(:bought(herd, heads))
    :born(_, _) | :bought(_, _) | :sold(_, _) | :died(_, _) | :reclass(_, _) => :stock(action)
    :split(_, _, _) | :mix(_, _) | :open(_) | :close(_) => none
  }
}

// For each entry, the position of the one that it may overrule or double, if there is one.
pub fn rivals(entries: [Entry]) -> List<Size?> {
  var latest = Map<(Date, Topic), Size>(), found = List<Size?>()
  for at, entry in entries {
    var rival: Size? = none
    if topic_of(entry.action) is some(topic) {
      key = (entry.happened, topic)
      if entry.entered > entry.happened { rival = latest.get(key) }
      latest[key] = at
    }

    found.push(rival)
  }

  found
}
