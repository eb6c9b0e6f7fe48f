// How `prefer` lines change the next moves. Those that are refused are in refusals.tests.
import server/scenarios
import ./helpers { light_shower, report_lines, rows_under, whole_report }

with scenarios

test "a herd goes where it prefers, and leaves the most feed to the next" {
  book_text = """
    season 2026-10-01 to 2026-10-05
    pasture Bajo 20 ha 850 kg/ha rest 30
    pasture Cerro 10 ha 850 kg/ha rest 30
    pasture Casa 30 ha 1500 kg/ha rest 30
    pasture Fondo 80 ha 1800 kg/ha rest 30
    herd Cria in Bajo 100 cows
    herd Novillos in Cerro 60 steers
    prefer Cria Casa
    """
  lines = whole_report("prefer_less_feed.out", book_text, light_shower)
  expect rows_under("Next moves", lines) == [
    "Cria old Bajo 100 cows move to Casa",
    "new Bajo 100 cows move to Casa",
    "Novillos old Cerro 60 steers move to Fondo",
    "new Cerro 60 steers move to Fondo",
  ]
}

test "a preferred pasture that's too small is passed over" {
  book_text = """
    season 2026-10-01 to 2026-10-05
    pasture Bajo 20 ha 850 kg/ha rest 30
    pasture Cerro 10 ha 850 kg/ha rest 30
    pasture Piquete 2 ha 1500 kg/ha rest 30
    pasture Casa 30 ha 1500 kg/ha rest 30
    pasture Monte 40 ha 1500 kg/ha rest 30
    pasture Fondo 80 ha 1800 kg/ha rest 30
    herd Cria in Bajo 100 cows
    herd Novillos in Cerro 60 steers
    prefer Cria Piquete Casa Monte
    prefer Novillos Piquete
    """
  lines = whole_report("prefer_too_small.out", book_text, light_shower)
  expect lines.has("new Bajo 100 cows move to Casa")
  expect lines.has("new Cerro 60 steers move to Fondo")
}

test "a preferred pasture that's owed rest is never printed as a move" {
  opening = """
    season 2026-10-01 to 2026-10-05
    pasture Bajo 20 ha 850 kg/ha rest 30
    pasture Casa 30 ha 1500 kg/ha rest 30 owed 6
    pasture Isla 30 ha 1500 kg/ha rest 30
    pasture Monte 40 ha 1500 kg/ha rest 30
    pasture Fondo 80 ha 1800 kg/ha rest 30
    herd Cria in Bajo 100 cows
    prefer Cria Casa Isla Monte
    """
  closed = report_lines(opening)
  expect closed.has("Cria old Bajo 100 cows move to Isla")
    and closed.has("new Bajo 100 cows move to Isla")

  opened = report_lines("{opening}\n2026-10-03 open Casa Isla")
  expect opened.has("Cria old Bajo 100 cows Isla? NO: it's open to Casa, which is owed rest")
  expect opened.has("new Bajo 100 cows move to Monte")
}

test "a preference takes nothing from a hungrier herd, and moves none that would stay" {
  book_text = """
    season 2026-10-01 to 2026-10-05
    pasture Bajo 20 ha 850 kg/ha rest 30
    pasture Cerro 10 ha 850 kg/ha rest 30
    pasture Tajamar 20 ha 1600 kg/ha rest 30
    pasture Casa 30 ha 1500 kg/ha rest 30
    pasture Monte 40 ha 1500 kg/ha rest 30
    pasture Isla 50 ha 1500 kg/ha rest 30
    pasture Fondo 80 ha 1800 kg/ha rest 30
    herd Cria in Bajo 100 cows
    herd Novillos in Cerro 60 steers
    herd Toros in Tajamar 5 bulls
    prefer Novillos Fondo Casa
    prefer Toros Monte
    """
  lines = whole_report("prefer_after_a_hungrier_herd.out", book_text, light_shower)
  expect lines.has("new Bajo 100 cows move to Fondo")
  expect lines.has("new Cerro 60 steers move to Casa")
  expect lines.has("new Tajamar 5 bulls stay")
}

test "only the new book follows a preference through an open gate" {
  book_text = """
    season 2026-10-01 to 2026-10-05
    pasture Bajo 20 ha 850 kg/ha rest 30
    pasture Cerro 10 ha 850 kg/ha rest 30
    pasture Casa 6 ha 1500 kg/ha rest 30
    pasture Isla 7 ha 1500 kg/ha rest 30
    pasture Monte 40 ha 1500 kg/ha rest 30
    pasture Fondo 80 ha 1800 kg/ha rest 30
    herd Cria in Bajo 100 cows
    herd Novillos in Cerro 60 steers
    prefer Cria Casa
    prefer Novillos Isla Monte
    2026-10-03 open Casa Isla
    """
  lines = whole_report("prefer_through_a_gate.out", book_text, light_shower)
  expect rows_under("Next moves", lines) == [
    "Cria old Bajo 100 cows move to Fondo",
    "new Bajo 100 cows move to Casa",
    "Novillos old Cerro 60 steers move to Isla",
    "new Cerro 60 steers move to Monte",
  ]
}

test "a preference goes with the name, wherever its line is" {
  book_text = """
    season 2026-10-01 to 2026-10-05
    pasture Bajo 20 ha 850 kg/ha rest 30
    pasture Cerro 10 ha 850 kg/ha rest 30
    pasture Casa 30 ha 1500 kg/ha rest 30
    pasture Monte 40 ha 1500 kg/ha rest 30
    pasture Isla 50 ha 1500 kg/ha rest 30
    pasture Fondo 80 ha 1800 kg/ha rest 30
    prefer Destete Casa
    prefer Invernada Fondo
    prefer Cria Monte Isla
    herd Cria in Bajo 100 cows 20 heifers 60 calves
    2026-10-02 bought Invernada in Cerro 40 steers
    2026-10-03 split Destete from Cria 60 calves
    2026-10-03 split Vaquillonas from Cria 20 heifers
    2026-10-04 sold Invernada 40 steers
    """
  lines = whole_report("prefer_by_name.out", book_text, light_shower)
  expect lines.has("new Bajo 100 cows move to Monte")
  expect lines.has("new Bajo 60 calves move to Casa")
  expect lines.has("new Bajo 20 heifers move to Fondo")
}
