// The ranch's stock: what the entries add to each class of cattle, and what they take from it.
import ./book { Action, Book }
import ./cattle { Class }
import ./herds { Herd, head_count }

// What an entry adds to the ranch's head count in one class.
pub spec fn net_change(action: Action, class: Class) -> Int {
  match action {
    :move(_, _) | :split(_, _, _) | :mix(_, _) | :open(_) | :close(_) => 0
    :born(_, calves) => if class == :calves { calves } else { 0 }
    :bought(_, heads) | :bought_in(_, _, heads) => heads.of(class)
    :sold(_, heads) | :died(_, heads) => -heads.of(class)
    :reclass(_, change) => change.net(class)
  }
}

// In every class, these herds have what the book opened with and what all its entries added.
pub spec fn is_balanced(book: Book, closing: Map<Text, Herd>) -> Bool {
  every class: Class {
    head_count(closing, class)
      == head_count(book.herds, class) + book.entries.sum(entry => net_change(entry.action, class))
  }
}

pub fn changes_stock(action: Action) -> Bool {
  match action {
    :move(_, _) | :split(_, _, _) | :mix(_, _) | :open(_) | :close(_) => false
    :born(_, _) | :bought(_, _) | :bought_in(_, _, _) => true
    :sold(_, _) | :died(_, _) | :reclass(_, _) => true
  }
}

// One class of cattle over the season.
pub data Stock {
  opening: Size,
  born: Size = 0,
  bought: Size = 0,
  sold: Size = 0,
  died: Size = 0,
  class_in: Size = 0,
  class_out: Size = 0,
  closing: Size,
}

pub spec fn Stock.balance(self) -> Int {
  @opening + @born + @bought + @class_in - @sold - @died - @class_out
}

// The closing figure is counted from the herds, and not worked out from the other figures.
pub fn tally(book: Book, closing: Map<Text, Herd>, class: Class) -> Stock {
  proved require is_balanced(book, closing)
  claim result.opening == head_count(book.herds, class)
  claim result.closing == head_count(closing, class)
  claim result.balance() == result.closing

  var stock = Stock {
    opening: book.herds.values().sum(herd => herd.heads.of(class)),
    closing: closing.values().sum(herd => herd.heads.of(class)),
  }

  for done, entry in book.entries {
    invariant stock.balance()
      == stock.opening + book.entries[..done].sum(it => net_change(it.action, class))

    match entry.action {
      :move(_, _) | :split(_, _, _) | :mix(_, _) | :open(_) | :close(_) => {}
      :born(_, calves) => if class == :calves { stock.born += calves }
      :bought(_, heads) | :bought_in(_, _, heads) => stock.bought += heads.of(class)
      :sold(_, heads) => stock.sold += heads.of(class)
      :died(_, heads) => stock.died += heads.of(class)
      :reclass(_, change) => {
        if class == change.becomes { stock.class_in += change.count }
        if class == change.was { stock.class_out += change.count }
      }
    }
  }

  stock
}
