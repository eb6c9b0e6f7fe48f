"""The Python side of old_book.stet. It only converts values, and ranch_book does the work."""
import math
from collections import Counter, defaultdict

import ranch_book
from stet import Account, Action, Advice, Heads, Herd, OldAccounts, OldHerd


class Soil:
    def __init__(self):
        self.soil = ranch_book.Soil()

    @staticmethod
    def at_season_start():
        return Soil()

    def grow(self, day, swards):
        return self.soil.grow(day.date, float(day.mm), [(float(each.hectares), each.kg) for each in swards])


def opening(book):
    pastures = [
        ranch_book.Pasture(
            each.hectares,
            grass_kg=int(each.opening_kg_per_ha * each.hectares),
            rest_days=each.rest_days,
            owed_days=each.opening_owed_days,
            grazed_kg=math.ceil(each.opening_grazed_kg_per_ha * each.hectares),
        )
        for each in book.pastures
    ]
    herds = {name: ranch_book.Herd(herd.pasture, Counter(herd.heads._asdict())) for name, herd in book.herds.items()}
    return ranch_book.RanchBook(pastures, herds)


def enter(ranch, action):
    match action:
        case Action.move(herd, to):
            ranch.move(herd, to)
        case Action.split(herd, new_herd, heads):
            ranch.split(herd, new_herd, Counter(heads._asdict()))
        case Action.mix(herd, into):
            ranch.mix(herd, into)
        case Action.born(herd, calves):
            ranch.calve(herd, calves)
        case Action.bought(herd, heads):
            ranch.add(herd, Counter(heads._asdict()))
        case Action.bought_in(new_herd, pasture, heads):
            ranch.start(new_herd, pasture, Counter(heads._asdict()))
        case Action.sold(herd, heads) | Action.died(herd, heads):
            ranch.remove(herd, Counter(heads._asdict()))
        case Action.reclass(herd, change):
            ranch.reclass(herd, change.count, change.was.name, change.becomes.name)
        case Action.open() | Action.close():
            pass  # The old book has no place for gates.


def advice_for(name, moves):
    if name not in moves:
        return Advice.stay
    return Advice.nowhere_to_go if moves[name] is None else Advice.move(moves[name])


def replay_season(book, days):
    entries_by_date = defaultdict(list)
    for entry in book.entries:
        entries_by_date[entry.entered].append(entry)

    ranch, skipped_lines = opening(book), []
    for day in days:
        for entry in entries_by_date.get(day.date, []):
            try:
                enter(ranch, entry.action)
            except ranch_book.CannotFollow:
                skipped_lines.append(entry.line)
        ranch.end_day(day.date, float(day.mm))

    moves = ranch.next_moves({name: each.pastures for name, each in book.preferences.items()})
    return OldAccounts(
        [Account(each.grass_kg, each.grazed_kg, each.rested_days, each.owed_days) for each in ranch.pastures],
        {
            name: OldHerd(Herd(herd.pasture, Heads(**herd.heads)), advice_for(name, moves))
            for name, herd in ranch.herds.items()
        },
        skipped_lines,
    )
