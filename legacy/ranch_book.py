"""The older ranch book. It needs nothing but Python's standard library.

Grass is counted in whole kilograms of dry matter for each pasture.
"""

# Native grassland in Uruguay, January first: the most that a hectare grows in a day, in kilograms,
# and the water that wet soil loses in a day, in millimeters.
BEST_GROWTH = (18, 17, 15, 11, 7, 4, 4, 6, 12, 20, 23, 21)
EVAPORATION = (6.0, 5.2, 4.0, 2.6, 1.6, 1.1, 1.2, 1.8, 2.6, 3.7, 4.9, 5.8)

SOIL_HOLDS_MM = 100.0
OPENING_WATER_MM = 60.0
THIRSTY_BELOW_MM = 50.0

# In kilograms a hectare. Short grass has too little leaf to grow well, and tall grass shades itself.
FULL_LEAF = 1200
SHADED_FROM = 2000
CEILING = 3500


def vigor(kg_per_ha):
    """How well grass of this height grows, from 0 to 1. Bare ground comes back from its roots."""
    leaf = min(1.0, 0.3 + 0.7 * kg_per_ha / FULL_LEAF)
    light = min(1.0, max(0.0, (CEILING - kg_per_ha) / (CEILING - SHADED_FROM)))
    return leaf * light


class Soil:
    """One store of water for the whole ranch, since there's one rain gauge."""

    def __init__(self):
        self.water_mm = OPENING_WATER_MM

    def grow(self, date, rain_mm, swards):
        """Passes one day, and returns the kilograms grown by each (hectares, kg) in swards."""
        self.water_mm = min(SOIL_HOLDS_MM, self.water_mm + rain_mm)  # The rest runs off.
        wetness = min(1.0, self.water_mm / THIRSTY_BELOW_MM)
        self.water_mm -= EVAPORATION[date.month - 1] * wetness

        best = BEST_GROWTH[date.month - 1] * wetness
        return [round(best * vigor(kg / hectares) * hectares) for hectares, kg in swards]
