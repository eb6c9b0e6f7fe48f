// The ranch's stock: what the entries add to each class of cattle, and what they take from it.
import ./book { Action }
import ./cattle { Class }

// What an entry adds to the ranch's head count in one class.
pub spec fn net_change(action: Action, class: Class) -> Int {
  match action {
    :move(_, _) | :split(_, _, _) | :mix(_, _) | :open(_) | :close(_) => 0
    :born(_, calves) => if class == :calves { calves } else { 0 }
    :bought(_, heads) | :bought_in(_, _, heads) => heads.of(class)
    :sold(_, heads) | :died(_, heads) => -heads.of(class)
    :reclass(_, change) => change.net(class)
  }
}
