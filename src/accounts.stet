// One pasture's account of grass, grazing and rest.
import ./book { Hectares, Pasture }

// How hard a pasture has been grazed, and how much of its usual rest that calls for.
pub table Grazing | rest_percent: Int {
  light           | 100
  moderate        | 150
  hard            | 200
}

const moderate_from_kg_per_ha = 300
const hard_from_kg_per_ha = 600

pub data Account {
  grass_kg: Size,
  // What cattle have wanted from it since it last finished a rest. That counts even if the grass
  // wasn't there, or a pasture that was eaten bare would seem to be lightly grazed.
  grazed_kg: Size = 0,
  rested_days: Size = 0,  // in a row, this season
  owed_days: Size,
}

// Both conversions round down.
pub fn kg_on(hectares: Hectares, kg_per_ha: Size) -> Size { kg_per_ha * hectares.units / 10 }
pub fn per_ha(hectares: Hectares, kg: Size) -> Size { kg * 10 / hectares.units }

// The account has just what the pasture's line gives, in whole kg. So the grazing that's carried
// over has taken no grass, and has added no rest.
pub spec fn is_as_listed(account: Account, pasture: Pasture) -> Bool {
  tenths = pasture.hectares.units
  0 <= account.grazed_kg * 10 - pasture.opening_grazed_kg_per_ha * tenths < 10
    and 0 <= pasture.opening_kg_per_ha * tenths - account.grass_kg * 10 < 10
    and account.owed_days == pasture.opening_owed_days
    and account.rested_days == 0
}

// Grazing is rounded up, so that a figure that's copied from book to book doesn't shrink.
pub fn Account.opening(pasture: Pasture) -> Account {
  Account {
    grass_kg: kg_on(pasture.hectares, pasture.opening_kg_per_ha),
    grazed_kg: (pasture.opening_grazed_kg_per_ha * pasture.hectares.units).ceil_div(10),
    owed_days: pasture.opening_owed_days,
  }
}

pub fn Account.grazing(self, pasture: Pasture) -> Grazing {
  kg_per_ha = per_ha(pasture.hectares, @grazed_kg)
  if kg_per_ha >= hard_from_kg_per_ha { return :hard }
  if kg_per_ha >= moderate_from_kg_per_ha { :moderate } else { :light }
}

// A book that opens with the last one's kg/ha finds the pasture grazed just as hard. It has made up
// no grazing, and has lost less than 1 kg a hectare.
pub proof fn reopening_keeps_grazing(closing: Account, pasture: Pasture) {
  require pasture.opening_grazed_kg_per_ha == closing.grazed_kg * 10 / pasture.hectares.units

  spec reopened = Account.opening(pasture)
  claim reopened.grazed_kg <= closing.grazed_kg
  claim reopened.grazed_kg * 10 / pasture.hectares.units == pasture.opening_grazed_kg_per_ha
  claim rest_earned(pasture, reopened.grazed_kg) == rest_earned(pasture, closing.grazed_kg)
}

// What became of a pasture on one day.
pub type Usage =
  | rested
  | passed_through  // cattle could reach it for a part of the day, but not at its end
  | grazed(wanted_kg: Size)

// The rest that this much grazing calls for, by the figures in README.md.
pub spec fn rest_earned(pasture: Pasture, grazed_kg: Int) -> Int {
  if grazed_kg * 10 >= 600 * pasture.hectares.units { return 2 * pasture.rest_days }
  if grazed_kg * 10 >= 300 * pasture.hectares.units { return (3 * pasture.rest_days + 1) / 2 }
  pasture.rest_days
}

pub fn Account.record(edit self, pasture: Pasture, usage: Usage) {
  claim if usage is :rested {
    @rested_days == old @rested_days + 1 and @owed_days == max(old @owed_days - 1, 0)
  } else {
    @rested_days == 0 and @owed_days >= old @owed_days
  }

  claim if usage is :grazed(wanted_kg) {
    @owed_days >= pasture.rest_days and @grass_kg == max(old @grass_kg - wanted_kg, 0)
  } else {
    @grass_kg == old @grass_kg
  }

  // Grazing adds up until a rest is finished, and nothing else adds to the rest that's owed.
  claim match usage {
    :grazed(wanted_kg) => @grazed_kg == old @grazed_kg + wanted_kg
      and @owed_days == max(old @owed_days, rest_earned(pasture, @grazed_kg))
    :passed_through => @grazed_kg == old @grazed_kg and @owed_days == old @owed_days
    :rested => @grazed_kg == if @owed_days == 0 { 0 } else { old @grazed_kg }
  }

  match usage {
    :rested => {
      @rested_days += 1
      if @owed_days > 0 { @owed_days -= 1 }
      if @owed_days == 0 { @grazed_kg = 0 }
    }
    :passed_through => @rested_days = 0
    :grazed(wanted_kg) => {
      @grass_kg -= min(wanted_kg, @grass_kg)
      @grazed_kg += wanted_kg
      @rested_days = 0
      due_days = (pasture.rest_days * @grazing(pasture).rest_percent).ceil_div(100)
      @owed_days = max(@owed_days, due_days)
    }
  }
}
