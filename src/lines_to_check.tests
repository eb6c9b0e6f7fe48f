import ./book_reader

// Whether the second of a day's two entries, which is late, is listed for matching the first.
fn is_listed(first: Str, second: Str) -> Bool {
  text = """
    season 2026-09-01 to 2026-09-30
    pasture A 10 ha 1500 kg/ha rest 30
    pasture B 10 ha 1500 kg/ha rest 30
    2026-09-10 {first}
    2026-09-10 {second} entered 2026-09-11
    """
  find(book_reader.parse(text).entries).map(it => (it.line, it.line_above)) == [(5, 4)]
}

test is_listed {
  "move Cria to A", "move Cria to A"                             => true
  "move Cria to A", "move cria to A"                             => false
  "bought Lote in A 5 cows", "bought Lote 5 cows"                => true
  "bought Lote 5 cows", "bought Lote in A 5 cows"                => true
  "bought Lote in A 5 cows", "bought Lote in B 05 cow"           => true
  "bought Lote in A 5 cows", "bought Lote 5 cows 1 bull"         => false
  "bought Lote in A 5 cows", "bought Punta in A 5 cows"          => false
  "bought Lote in A 5 cows", "move Lote to B"                    => false
  "reclass Cria 1 calf as steer", "reclass Cria 1 bull as steer" => false
  "mix Lote into Cria", "mix Lote into Cria"                     => false
  "open A B", "open A B"                                         => false
  "close A B", "close A B"                                       => false
}
