// Finds the report's "Check these lines": the late entries that match one above them on the same
// day, and so may overrule or double it. The book can't settle these, so both are counted.
import time { Date }
import ./book { Action, Entry }

pub type Reason = second_move | repeat

// The numbers of a late entry's line, and of the nearest line above that it matches.
pub data LineToCheck { line: Size, line_above: Size, reason: Reason }

// README.md's rule for two entries of one day.
spec fn matches(late: Action, above: Action) -> Bool {
  match late {
    :move(herd, _) => above is :move(other_herd, _) and other_herd == herd
    :bought(herd, heads) | :bought_in(herd, _, heads) => above is :bought(other_herd, other_heads)
        | :bought_in(other_herd, _, other_heads)
      and other_herd == herd
      and other_heads == heads
    :born(_, _) | :sold(_, _) | :died(_, _) | :reclass(_, _) => above == late
    else => false
  }
}

// What README.md says to list for an entry, which is one line or none.
spec fn listed_for(entry: Entry, above: [Entry]) -> [LineToCheck] {
  if entry.entered <= entry.happened { return [] }
  nearest = above.find_last_where(
    other => other.happened == entry.happened and matches(entry.action, other.action)
  ) else return []
  reason: Reason = if entry.action is :move(_, _) { :second_move } else { :repeat }
  [LineToCheck { line: entry.line, line_above: above[nearest].line, reason }]
}

spec fn all_listed(entries: [Entry]) -> [LineToCheck] {
  entry = entries.last() else return []
  above = entries[..entries.size - 1]
  all_listed(above) + listed_for(entry, above)
}

// Two actions match just when they have the same key, so no entry has to search those above it.
type MatchKey = move(herd: Text) | stock(Action)

fn match_key(action: Action) -> MatchKey? {
  match action {
    :move(herd, _) => :move(herd)
    :bought_in(herd, _, heads) => :stock(:bought(herd, heads))
    :born(_, _) | :bought(_, _) | :sold(_, _) | :died(_, _) | :reclass(_, _) => :stock(action)
    :split(_, _, _) | :mix(_, _) | :open(_) | :close(_) => none
  }
}

pub fn find(entries: [Entry]) -> List<LineToCheck> {
  claim result == all_listed(entries)

  var latest = Map<(Date, MatchKey), Size>(), found = List<LineToCheck>()
  for at, entry in entries {
    invariant found == all_listed(entries[..at])
    invariant every key: (Date, MatchKey) {
      latest.get(key) == entries[..at].find_last_where(
        other => other.happened == key.0 and match_key(other.action) == key.1
      )
    }

    action_key = match_key(entry.action) else continue
    reason: Reason = if action_key is :move(_) { :second_move } else { :repeat }
    key = (entry.happened, action_key)
    if entry.entered > entry.happened and latest.get(key) is some(above) {
      found.push(LineToCheck { line: entry.line, line_above: entries[above].line, reason })
    }

    latest[key] = at
  }

  found
}
