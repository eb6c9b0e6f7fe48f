"""The older ranch book. It needs nothing but Python's standard library.

Grass is counted in whole kilograms of dry matter for each pasture.

Its growth (Soil) is still in use. Its grazing and rest accounts (RanchBook) are kept only for
comparison, so leave their two blind spots as they are: they know nothing of gates, and whatever is
entered takes effect on that day, whenever it really happened.
"""
from collections import Counter
from dataclasses import dataclass
from decimal import Decimal

# Native grassland in Uruguay, January first: the most that a hectare grows in a day, in kilograms,
# and the water that wet soil loses in a day, in millimeters.
BEST_GROWTH = (18, 17, 15, 11, 7, 4, 4, 6, 12, 20, 23, 21)
EVAPORATION = (6.0, 5.2, 4.0, 2.6, 1.6, 1.1, 1.2, 1.8, 2.6, 3.7, 4.9, 5.8)

SOIL_HOLDS_MM = 100.0
OPENING_WATER_MM = 60.0
THIRSTY_BELOW_MM = 50.0

# In kilograms a hectare. Short grass has too little leaf to grow well, and tall grass shades itself.
FULL_LEAF = 1200
SHADED_FROM = 2000
CEILING = 3500

DAILY_KG = {"cows": 10, "bulls": 12, "steers": 9, "heifers": 7, "calves": 4}

# Kilograms a hectare grazed since the last finished rest.
MODERATE_FROM = 300
HARD_FROM = 600

RESIDUAL = 800  # kilograms a hectare that aren't counted as feed
DAYS_OF_FEED = 7


def vigor(kg_per_ha):
    """How well grass of this height grows, from 0 to 1. Bare ground comes back from its roots."""
    leaf = min(1.0, 0.3 + 0.7 * kg_per_ha / FULL_LEAF)
    light = min(1.0, max(0.0, (CEILING - kg_per_ha) / (CEILING - SHADED_FROM)))
    return leaf * light


class Soil:
    """One store of water for the whole ranch, since there's one rain gauge."""

    def __init__(self):
        self.water_mm = OPENING_WATER_MM

    def grow(self, date, rain_mm, swards):
        """Passes one day, and returns the kilograms grown by each (hectares, kg) in swards."""
        self.water_mm = min(SOIL_HOLDS_MM, self.water_mm + rain_mm)  # The rest runs off.
        wetness = min(1.0, self.water_mm / THIRSTY_BELOW_MM)
        self.water_mm -= EVAPORATION[date.month - 1] * wetness

        best = BEST_GROWTH[date.month - 1] * wetness
        return [round(best * vigor(kg / hectares) * hectares) for hectares, kg in swards]


@dataclass
class Pasture:
    hectares: Decimal
    grass_kg: int
    rest_days: int  # after light grazing
    owed_days: int
    grazed_kg: int = 0
    rested_days: int = 0

    def is_grazed_hard(self):
        return self.grazed_kg >= HARD_FROM * self.hectares

    def feed_kg(self):
        return max(0, self.grass_kg - int(RESIDUAL * self.hectares))

    def graze(self, wanted_kg):
        self.grass_kg = max(0, self.grass_kg - wanted_kg)
        self.grazed_kg += wanted_kg
        self.rested_days = 0

        due_days = self.rest_days
        if self.is_grazed_hard():
            due_days += self.rest_days
        elif self.grazed_kg >= MODERATE_FROM * self.hectares:
            due_days += (self.rest_days + 1) // 2
        self.owed_days = max(self.owed_days, due_days)

    def rest(self):
        self.rested_days += 1
        self.owed_days = max(0, self.owed_days - 1)
        if self.owed_days == 0:
            self.grazed_kg = 0


@dataclass
class Herd:
    pasture: int  # a position in the list of pastures
    heads: Counter  # by class

    def daily_kg(self):
        return sum(DAILY_KG[kind] * count for kind, count in self.heads.items())


class CannotFollow(Exception):
    """An entry doesn't fit the herds as the book has them. Nothing was changed."""


class RanchBook:
    def __init__(self, pastures, herds):
        self.pastures = pastures
        self.herds = herds  # by name
        self.soil = Soil()
        self.trodden_today = {herd.pasture for herd in herds.values()}

    def find_herd(self, name):
        if name not in self.herds:
            raise CannotFollow(name)
        return self.herds[name]

    def move(self, name, pasture):
        self.find_herd(name).pasture = pasture
        self.trodden_today.add(pasture)

    def split(self, name, new_name, heads):
        herd = self.find_herd(name)
        if new_name in self.herds or not heads < herd.heads:
            raise CannotFollow(name)
        herd.heads = herd.heads - heads
        self.herds[new_name] = Herd(herd.pasture, heads)

    def mix(self, name, into):
        joining, host = self.find_herd(name), self.find_herd(into)
        if joining is host:
            raise CannotFollow(name)
        host.heads = host.heads + joining.heads
        del self.herds[name]

    def start(self, name, pasture, heads):
        if name in self.herds:
            raise CannotFollow(name)
        self.herds[name] = Herd(pasture, heads)
        self.trodden_today.add(pasture)

    def add(self, name, heads):
        herd = self.find_herd(name)
        herd.heads = herd.heads + heads

    def calve(self, name, calves):
        heads = self.find_herd(name).heads
        if heads["cows"] == 0 and heads["heifers"] == 0:
            raise CannotFollow(name)
        self.add(name, Counter(calves=calves))

    def remove(self, name, heads):
        """A sale or a death. The herd ends with its last animal."""
        herd = self.find_herd(name)
        if not heads <= herd.heads:
            raise CannotFollow(name)
        herd.heads = herd.heads - heads
        if herd.heads.total() == 0:
            del self.herds[name]

    def reclass(self, name, count, was, becomes):
        herd = self.find_herd(name)
        if herd.heads[was] < count:
            raise CannotFollow(name)
        herd.heads = herd.heads - Counter({was: count}) + Counter({becomes: count})

    def wanted_by_pasture(self):
        wanted_kg = Counter()
        for herd in self.herds.values():
            wanted_kg[herd.pasture] += herd.daily_kg()
        return wanted_kg

    def end_day(self, date, rain_mm):
        grown = self.soil.grow(date, rain_mm, [(float(each.hectares), each.grass_kg) for each in self.pastures])
        wanted_kg = self.wanted_by_pasture()
        for at, pasture in enumerate(self.pastures):
            pasture.grass_kg += grown[at]
            if at in wanted_kg:
                pasture.graze(wanted_kg[at])
            elif at in self.trodden_today:
                pasture.rested_days = 0
            else:
                pasture.rest()
        self.trodden_today = set(wanted_kg)

    def take_pasture(self, ready, preferred, week_kg):
        """Takes out of ready the first preferred pasture that has enough feed, or else its best."""
        for at in [*preferred, *ready[:1]]:
            if at in ready and self.pastures[at].feed_kg() >= week_kg:
                ready.remove(at)
                return at
        return None

    def next_moves(self, preferences):
        """Maps each herd that should move to its next pasture, or to None if none will do.

        preferences maps a herd's name to pastures, first choice first.
        """
        wanted_kg = self.wanted_by_pasture()
        ready = [at for at, pasture in enumerate(self.pastures) if pasture.owed_days == 0]
        ready.sort(key=lambda at: (-self.pastures[at].feed_kg(), -self.pastures[at].rested_days))

        moves = {}
        for name, herd in sorted(self.herds.items(), key=lambda item: (-item[1].daily_kg(), item[0])):
            here = self.pastures[herd.pasture]
            if here.is_grazed_hard() or here.feed_kg() < DAYS_OF_FEED * wanted_kg[herd.pasture]:
                moves[name] = self.take_pasture(ready, preferences.get(name, []), DAYS_OF_FEED * herd.daily_kg())
        return moves
