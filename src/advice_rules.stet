// The rules for choosing a move, which advice.stet is proved to follow. Their figures are taken
// from README.md, and not from the code's constants, so that one slip can't change both.
part of advice

// The grass above 800 kg a hectare in a group of joined pastures.
spec fn feed_in(ranch: Ranch, label: Int) -> Int {
  range_list(0, ranch.pastures.size).sum(at => feed_from(ranch, label, at))
}

spec fn feed_from(ranch: Ranch, label: Int, at: Int) -> Int {
  if ranch.gates.group.get(at) != label { return 0 }
  max(ranch.accounts[at].grass_kg - 800 * ranch.pastures[at].hectares.units / 10, 0)
}

spec fn is_hard(ranch: Ranch, label: Int, at: Int) -> Bool {
  ranch.gates.group.get(at) == label
    and ranch.accounts[at].grazed_kg * 10 >= 600 * ranch.pastures[at].hectares.units
}

// Cattle here should move: some of their ground is grazed hard, or it won't feed them for a week.
spec fn is_move_due(ranch: Ranch, pasture: Int) -> Bool {
  label = ranch.gates.group.get(pasture) else return false
  feed_in(ranch, label) < 7 * eaten_in(ranch.herds, ranch.gates, label)
    or any at in 0..ranch.pastures.size { is_hard(ranch, label, at) }
}

spec fn feed_near(ranch: Ranch, pasture: Int) -> Int {
  if ranch.gates.group.get(pasture) is some(label) { feed_in(ranch, label) } else { 0 }
}

spec fn eats_kg(ranch: Ranch, name: Text) -> Int {
  if ranch.herds.by_name.get(name) is some(herd) { herd.heads.eats_kg() } else { 0 }
}

spec fn chooses_before(ranch: Ranch, a: Text, b: Text) -> Bool {
  eats_kg(ranch, a) > eats_kg(ranch, b) or (eats_kg(ranch, a) == eats_kg(ranch, b) and a < b)
}

// A pasture's place on a herd's `prefer` line. Those that aren't on it all come last.
spec fn rank(choices: [Size], pasture: Int) -> Int {
  choices.find_where(choice => choice == pasture) else choices.size
}

// An earlier choice is better, then more feed, then a longer rest, and then an earlier place in the
// list of pastures.
spec fn is_better(ranch: Ranch, choices: [Size], a: Int, b: Int) -> Bool {
  opaque
  if rank(choices, a) != rank(choices, b) { return rank(choices, a) < rank(choices, b) }
  if feed_near(ranch, a) != feed_near(ranch, b) { return feed_near(ranch, a) > feed_near(ranch, b) }
  rested_a = ranch.accounts.get(a)?.rested_days else 0
  rested_b = ranch.accounts.get(b)?.rested_days else 0
  rested_a > rested_b or (rested_a == rested_b and a < b)
}

spec fn is_sent_near(ranch: Ranch, given: Advice?, pasture: Int) -> Bool {
  given is some(:move(to)) and is_joined(ranch, to, pasture)
}

// The ground is rested, has a week's feed for this herd, and went to no herd that chose before it.
spec fn will_do(ranch: Ranch, advice: Map<Text, Advice>, name: Text, pasture: Int) -> Bool {
  is_rested(ranch, pasture)
    and feed_near(ranch, pasture) >= 7 * eats_kg(ranch, name)
    and every other: Text {
      not (chooses_before(ranch, other, name) and is_sent_near(ranch, advice.get(other), pasture))
    }
}

// A herd that moves gets the best ground that will do, and one waits only if none will.
spec fn is_best(
  ranch: Ranch,
  preferences: Map<Text, Preference>,
  advice: Map<Text, Advice>,
  name: Text,
) -> Bool {
  choices = preferences.get(name)?.pastures else []
  match advice.get(name) {
    some(:move(to)) => will_do(ranch, advice, name, to) and every other in 0..ranch.pastures.size {
      not (will_do(ranch, advice, name, other) and is_better(ranch, choices, other, to))
    }
    some(:nowhere_to_go) => every other in 0..ranch.pastures.size {
      not will_do(ranch, advice, name, other)
    }
    else => true
  }
}
