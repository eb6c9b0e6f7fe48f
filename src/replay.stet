// Replays a season with the new accounts, and the old book's growth.
import ./book { Book, BookError }
import ./cattle { Class }
import ./herds { none_is_empty }
import ./old_book { Soil, Sward }
import ./rain
import ./ranch { Ranch }
import ./stock { is_balanced, net_change }
import ./written {
  actions_during, actions_on, adds_up_after, is_in_reach_after, is_reached_during, is_replayed,
  stands_after,
}

// `days` is every day of the season, in order. Each entry counts on the day that it happened, and
// those of one day count in the order of their lines.
pub fn replay(book: Book, days: [rain.Day]) -> Ranch {
  proved require rain.is_every_day(days, book.season)
  proved require book.is_within_season() and none_is_empty(book.herds)
  claim if succeeds { is_replayed(result, book, days) }
  claim if succeeds { is_balanced(book, result.herds.by_name) }

  // Each day is grazed once, with the herds and gates as all that has happened by then leaves them.
  claim if succeeds { Ranch.end_day.calls.size == days.size }
  claim before Ranch.end_day(ranch, _) {
    Ranch.end_day.calls.size < days.size
      and stands_after(ranch, book, actions_during(book, days[..=Ranch.end_day.calls.size]))
  }

  // A book is refused only for an entry that can't have happened, and no such entry is passed over.
  claim (fails BookError) == (Ranch.apply failed _)

  entries_by_date = book.entries.group_by(entry => entry.happened)
  var ranch = Ranch.opening(book), soil = Soil.at_season_start()
  proof written.reach_is_as_written(ranch, book, [])
  for today, day in days {
    invariant Ranch.end_day.calls.size == today
    invariant is_replayed(ranch, book, days[..today])
    invariant adds_up_after(book, actions_during(book, days[..today]), ranch.herds.by_name)
    invariant every at, is_reached in ranch.reached_today {
      is_reached == is_in_reach_after(book, actions_during(book, days[..today]), at)
    }

    spec earlier = actions_during(book, days[..today])
    spec later = actions_on(book, day.date)
    entries = entries_by_date.get(day.date) else []
    prove entries.map(entry => entry.action) == later
    spec accounts = ranch.accounts
    for done, entry in entries {
      invariant ranch.pastures == book.pastures and ranch.accounts == accounts
      invariant stands_after(ranch, book, earlier + later[..done])
      invariant adds_up_after(book, earlier + later[..done], ranch.herds.by_name)
      invariant every at, is_reached in ranch.reached_today {
        is_reached == is_reached_during(book, earlier, later[..done], at)
      }

      ranch.apply(entry.action) catch e { fail BookError { line: entry.line, message: "{e}" } }
      prove stands_after(ranch, book, earlier + later[..done + 1])
      proof written.reach_is_as_written(ranch, book, earlier + later[..done + 1])
    }

    prove actions_during(book, days[..today + 1]) == earlier + later
    prove stands_after(ranch, book, earlier + later)
    proof written.reach_is_as_written(ranch, book, earlier + later)

    ranch.end_day(soil.grow(day, swards(ranch)))
  }

  prove every class: Class {
    actions_during(book, days).sum(action => net_change(action, class))
      == book.entries.sum(entry => net_change(entry.action, class))
  } by {
    written.days_add_up_to_lines(book, days, class)
  }

  ranch
}

fn swards(ranch: Ranch) -> List<Sward> {
  List.filled_by(ranch.pastures.size, at => Sward {
    hectares: ranch.pastures[at].hectares,
    kg: ranch.accounts[at].grass_kg,
  })
}
