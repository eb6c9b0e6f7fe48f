// Follows herds through moves, splits and mixing, and as cattle come and go.
part herds_rules

import ./cattle { Class, ClassChange, Heads, Lot }

// `pasture` is a position in the book's list of pastures.
pub data Herd { pasture: Size, heads: Heads }

pub type Herds { pub readonly by_name: Map<Text, Herd> }
  claim none_is_empty(@by_name)
  claim every method {
    if fails { identical(self, old self) }
  }

pub spec fn none_is_empty(herds: Map<Text, Herd>) -> Bool {
  every _, herd in herds { herd.heads != (Heads {}) }
}

pub type HerdError =
  | unknown(Text)
  | name_taken(Text)
  | too_few(Text, Heads)
  | none_left(Text)
  | mixed_with_itself(Text)
  | no_mother(Text)

HerdError is Shown {
  fn text(self) -> Text {
    match self {
      :unknown(name) => "there's no herd named {name} on that day"
      :name_taken(name) => "there's already a herd named {name} on that day"
      :too_few(name, heads) => "{name} has only {heads} on that day"
      :none_left(name) => "the split would leave no cattle in {name}"
      :mixed_with_itself(name) => "{name} can't be mixed into itself"
      :no_mother(name) => "{name} has no cow or heifer on that day"
    }
  }
}

pub fn Herds.new(take by_name: Map<Text, Herd>) -> Herds {
  proved require none_is_empty(by_name)

  Herds { by_name }
}

fn Herds.named(self, name: Str) -> Herd { @by_name.get(name) else fail HerdError.unknown(name) }

pub fn Herds.move(edit self, name: Str, to: Size) {
  claim same_cattle(@by_name, old @by_name)
  claim succeeds == (old @by_name).has(name)
  claim if succeeds { is_moved(old @by_name, @by_name, name, to) }

  @by_name[name] = Herd { ..@named(name), pasture: to }
}

// Draws `heads` out of a herd to make a new one, in the same pasture.
pub fn Herds.split(edit self, name: Str, new_name: Str, heads: Lot) {
  claim same_cattle(@by_name, old @by_name)
  claim succeeds == can_split(old @by_name, name, new_name, heads)
  claim if succeeds { is_split(old @by_name, @by_name, name, new_name, heads) }

  herd = @named(name)
  if @by_name.has(new_name) { fail HerdError.name_taken(new_name) }
  left = herd.heads.minus(heads) else fail HerdError.too_few(name, herd.heads)
  if left.is_empty() { fail HerdError.none_left(name) }

  @by_name[name] = Herd { ..herd, heads: left }
  @by_name[new_name] = Herd { ..herd, heads }
}

// The first herd joins the second, wherever that is, and its name becomes free.
pub fn Herds.mix(edit self, name: Str, into: Str) {
  claim same_cattle(@by_name, old @by_name)
  claim succeeds == (name != into and (old @by_name).has(name) and (old @by_name).has(into))
  claim if succeeds { is_mixed(old @by_name, @by_name, name, into) }

  joining = @named(name)
  host = @named(into)
  if name == into { fail HerdError.mixed_with_itself(name) }

  @by_name[into] = Herd { ..host, heads: host.heads.plus(joining.heads) }
  _ = @by_name.swap_remove(name)
}

pub fn Herds.start(edit self, name: Str, pasture: Size, heads: Lot) {
  claim succeeds == not (old @by_name).has(name)
  claim if succeeds { is_added(old @by_name, @by_name, name, heads, pasture) }

  if @by_name.has(name) { fail HerdError.name_taken(name) }
  @by_name[name] = Herd { pasture, heads }
}

pub fn Herds.add(edit self, name: Str, heads: Heads) {
  claim succeeds == (old @by_name).has(name)
  claim if succeeds {
    is_added(old @by_name, @by_name, name, heads, place(old @by_name, name))
  }

  herd = @named(name)
  @by_name[name] = Herd { ..herd, heads: herd.heads.plus(heads) }
}

pub fn Herds.calve(edit self, name: Str, calves: Size) {
  claim succeeds == has_mother(old @by_name, name)
  claim if succeeds {
    is_added(old @by_name, @by_name, name, Heads { calves }, place(old @by_name, name))
  }

  heads = @named(name).heads
  if heads.cows == 0 and heads.heifers == 0 { fail HerdError.no_mother(name) }
  @add(name, Heads { calves })
}

// Takes cattle off the ranch. A herd ends with its last animal, and its name becomes free.
pub fn Herds.remove(edit self, name: Str, heads: Heads) {
  claim succeeds == has_cattle(old @by_name, name, heads)
  claim if succeeds { is_removed(old @by_name, @by_name, name, heads) }

  herd = @named(name)
  left = herd.heads.minus(heads) else fail HerdError.too_few(name, herd.heads)
  if left.is_empty() {
    _ = @by_name.swap_remove(name)
  } else {
    @by_name[name] = Herd { ..herd, heads: left }
  }
}

pub fn Herds.reclass(edit self, name: Str, change: ClassChange) {
  claim succeeds == can_reclass(old @by_name, name, change)
  claim if succeeds { is_reclassed(old @by_name, @by_name, name, change) }

  var herd = @named(name)
  if herd.heads.of(change.was) < change.count { fail HerdError.too_few(name, herd.heads) }

  herd.heads.of(change.was) -= change.count
  herd.heads.of(change.becomes) += change.count
  @by_name[name] = herd
}
