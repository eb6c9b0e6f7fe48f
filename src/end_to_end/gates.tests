// What the report shows when gates are open, which the old book knows nothing of.
import server/scenarios
import ./helpers { light_shower, one_shower, report_lines, rows_under, small_ranch, whole_report }

with scenarios

test "the old book's move is refused if cattle are grazing there through a gate" {
  lines = report_lines("{small_ranch}\n2026-10-20 open A B")
  expect lines.has("new light 17 0 30 in use, through a gate")
  expect lines.has("Cria old A 30 cows B? NO: it's owed 30 days of rest")
  expect lines.has("new A 30 cows stay")
}

test "the old book's move is refused if it leads to a pasture that's owed rest" {
  lines = report_lines("{small_ranch}\n2026-10-20 open B C")
  expect lines.has("new - 0 20 0 now, but open to C")
  expect lines.has("Cria old A 30 cows B? NO: it's open to C, which is owed rest")
  expect lines.has("new A 30 cows should move, but has nowhere to go")
}

test "a ready date warns of an open gate to ground that's owed rest for longer" {
  lines = report_lines("""
    season 2026-10-01 to 2026-10-20
    pasture B 10 ha 1500 kg/ha rest 30 owed 22
    pasture C 10 ha 1500 kg/ha rest 30 owed 90
    pasture D 10 ha 1500 kg/ha rest 30 owed 90
    2026-10-01 open B C
    2026-10-01 open C D
    """)
  expect lines.filter(line => line.starts_with("new ")) == [
    "new - 0 20 2 2026-10-23, but open to C",
    "new - 0 20 70 2026-12-30",
    "new - 0 20 70 2026-12-30",
  ]
}

test "of the pastures beyond a gate, the one that's owed the most is named" {
  book_text = """
    season 2026-10-01 to 2026-10-05
    pasture Bajo 20 ha 850 kg/ha rest 30
    pasture Fondo 80 ha 1800 kg/ha rest 30
    pasture Isla 10 ha 1500 kg/ha rest 30 owed 8
    pasture Monte 10 ha 1500 kg/ha rest 30 owed 25 grazed 300
    pasture Casa 30 ha 1500 kg/ha rest 30
    herd Cria in Bajo 100 cows
    2026-10-02 open Fondo Isla
    2026-10-03 open Monte Isla
    """
  lines = whole_report("gates_to_several_owed_rest.out", book_text, light_shower)
  expect lines.has("new - 0 5 0 now, but open to Monte")
  expect lines.has("Cria old Bajo 100 cows Fondo? NO: it's open to Monte, which is owed rest")
}

test "cattle go the long way round when one gate of a ring is closed" {
  book_text = """
    season 2026-10-01 to 2026-10-10
    pasture Bajo 20 ha 900 kg/ha rest 30
    pasture Cerro 40 ha 1500 kg/ha rest 20
    pasture Monte 30 ha 1400 kg/ha rest 25
    pasture Casa 10 ha 1500 kg/ha rest 30
    herd Cria in Bajo 60 cows
    2026-10-02 open Bajo Cerro
    2026-10-02 open Cerro Monte
    2026-10-02 open Monte Bajo
    2026-10-05 close Cerro Bajo
    """
  lines = whole_report("gates_in_a_ring.out", book_text, one_shower)
  expect rows_under("Rest", lines)[2..4]
    == ["Cerro old - 0 10 0 now", "new light 67 0 20 in use, through a gate"]
}

test "a pasture named entered can come first in a gate" {
  book_text = """
    season 2026-09-01 to 2026-09-10
    pasture entered 10 ha 1500 kg/ha rest 30
    pasture Bajo 50 ha 2000 kg/ha rest 30
    herd Cria in Bajo 15 cows
    2026-09-02 open entered Bajo
    2026-09-04 close entered Bajo entered 2026-09-06
    2026-09-07 open entered Bajo entered 2026-09-08
    2026-09-08 close entered Bajo
    """
  lines = whole_report("gate_to_a_pasture_named_entered.out", book_text)
  expect lines.has("line 5 2026-09-02 open entered Bajo it knows nothing of gates")
  expect lines.has("line 6 2026-09-04 close entered Bajo it knows nothing of gates")
}
