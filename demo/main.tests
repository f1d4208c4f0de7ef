import system { FakeLog, FakeStdout }

test "the demo explains each meaning of Mercury" {
  var stdout = FakeStdout.new()
  code = with Console = edit stdout, Log = FakeLog.new() { main() }
  expect code == 0
  expect stdout.out.utf8_lossy() == """
    Mercury, Venus
      Mercury: mercury-planet, with evidence of 0.833333
        supported by venus-planet
        chosen over freddie-mercury
      Venus: venus-planet, with evidence of 0.833333
        supported by mercury-planet
        chosen over venus-williams
    Mercury, Copper
      Mercury: mercury-element, with evidence of 0.500000
        supported by copper
        chosen over freddie-mercury
      Copper: copper, with evidence of 0.500000
        supported by mercury-element
    Mercury, Queen
      Mercury: freddie-mercury, with evidence of 1.000000
        supported by queen-band
        chosen over mercury-planet
      Queen: queen-band, with evidence of 1.000000
        supported by freddie-mercury
    Copper, Pluto
      Copper: unknown, since copper has evidence of only 0.000000
      Pluto: unknown, since no entry has that name

    """
}
