// The classes of cattle, and head counts by class.

// `daily_kg` is the dry matter that one animal eats in a day.
pub table Class | singular: Str | daily_kg: Int {
  cows          | "cow"         | 10
  bulls         | "bull"        | 12
  steers        | "steer"       | 9
  heifers       | "heifer"      | 7
  calves        | "calf"        | 4
}

pub table can_become(was: Class, becomes: Class) -> Bool {
  :calves  | :heifers or :steers or :bulls => true
  :heifers | :cows                         => true
  :bulls   | :steers                       => true
  _        | _                             => false
}

pub data ClassChange { count: Size, was: Class, becomes: Class } where can_become(was, becomes)

// What the change adds to the head count in one class.
pub spec fn ClassChange.net(self, class: Class) -> Int {
  if class == @becomes { @count } else if class == @was { -@count } else { 0 }
}

pub data Heads {
  cows: Size = 0,
  bulls: Size = 0,
  steers: Size = 0,
  heifers: Size = 0,
  calves: Size = 0,
}

pub fn Heads.of(self, class: Class) -> edit Size {
  match class {
    :cows => @cows
    :bulls => @bulls
    :steers => @steers
    :heifers => @heifers
    :calves => @calves
  }
}

pub fn Heads.is_empty(self) -> Bool { self == Heads {} }

// At least one animal.
pub type Lot = Heads where not it.is_empty()

// What these cattle eat in a day, by the figures in README.md.
pub spec fn Heads.eats_kg(self) -> Int {
  10 * @cows + 12 * @bulls + 9 * @steers + 7 * @heifers + 4 * @calves
}

pub fn Heads.daily_kg(self) -> Size {
  claim result == @eats_kg()

  Class.all.sum(class => @of(class) * class.daily_kg)
}

pub fn Heads.plus(self, other: Heads) -> Heads {
  Heads {
    cows: @cows + other.cows,
    bulls: @bulls + other.bulls,
    steers: @steers + other.steers,
    heifers: @heifers + other.heifers,
    calves: @calves + other.calves,
  }
}

// Returns none if any class has too few.
pub fn Heads.minus(self, other: Heads) -> Heads? {
  Heads {
    cows: try Size.of(@cows - other.cows),
    bulls: try Size.of(@bulls - other.bulls),
    steers: try Size.of(@steers - other.steers),
    heifers: try Size.of(@heifers - other.heifers),
    calves: try Size.of(@calves - other.calves),
  }
}

Heads is Shown {
  fn text(self) -> Text {
    present = Class.all.filter(class => @of(class) > 0)
    present.map(class => @of(class).with_noun(class.singular, class.name)).join(", ")
  }
}

expect Heads { cows: 1, bulls: 10, steers: 100, heifers: 1000, calves: 10_000 }.daily_kg() == 48_030
expect "{Heads { calves: 1, cows: 2 }}" == "2 cows, 1 calf"
