"""The Python side of old_book.stet. It only converts values, and ranch_book does the work."""
import ranch_book


class Soil:
    def __init__(self):
        self.soil = ranch_book.Soil()

    @staticmethod
    def at_season_start():
        return Soil()

    def grow(self, day, swards):
        return self.soil.grow(day.date, float(day.mm), [(float(each.hectares), each.kg) for each in swards])
