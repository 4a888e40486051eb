import system { FakeLog, FakeStdout }

test "the demo shows a move and a gap that an edit closes" {
  var stdout = FakeStdout.new()
  code = with Console = edit stdout, Log = FakeLog.new() { main() }
  expect code == 0
  expect stdout.out.utf8_lossy().trim_end() == """
    As scheduled
      day 1: 2 ALT-180A, 20 BOLT-M10, 1 HITCH, 1 ROOF-GLASS, 1 ROOF-STEEL, 4 SEAT-LEATHER
      day 2: 1 ALT-120A, 1 ROOF-STEEL
      no seats for sport and not leather: car-3
    With car-2 moved to day 2
      day 1: 1 ALT-180A, 8 BOLT-M10, 1 ROOF-GLASS, 2 SEAT-LEATHER
      day 2: 1 ALT-120A, 1 ALT-180A, 12 BOLT-M10, 1 HITCH, 2 ROOF-STEEL, 2 SEAT-LEATHER
      no seats for sport and not leather: car-3
    With the seat rules mended
      day 1: 1 ALT-180A, 8 BOLT-M10, 1 ROOF-GLASS, 2 SEAT-LEATHER
      day 2: 1 ALT-120A, 1 ALT-180A, 20 BOLT-M10, 1 HITCH, 2 ROOF-STEEL, 2 SEAT-LEATHER, 2 SEAT-SPORT
    """
}
