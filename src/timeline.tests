test "a month is drawn as its figures, and a sketch on the common scale" {
  wide = Band { p5: 0.0, p25: 9.0, p50: 12.0, p75: 20.0, p95: 36.0, mean: 15.5 }
  narrow = Band { p5: 2.0, p25: 3.0, p50: 4.0, p75: 5.0, p95: 6.0, mean: 4.0 }
  expected = """
    month  5%  50%  95%  mean
        1   2    4    6     4    ─━●━─
        2   0   12   36  15.5  ─────────━━━●━━━━━━━━───────────────

    """
  months = [
    Month { number: 1, band: narrow, causes: [] },
    Month { number: 2, band: wide, causes: [] },
  ]
  expect draw(months) == expected
}
