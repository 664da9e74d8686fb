# 12 Elm Street. Readings are in cubic meters.
meter Main
  share by area
  tolerance 5%
  reading 2026-01-01 99900
  reading 2026-04-01 72.5 rollover 5 digits
  meter Riser A
    share by use
    reading 2026-01-01 4100
    reading 2026-04-01 4190
    apartment Flat 1
      area 54
      reading 2026-01-01 812.4
      reading 2026-04-01 842.4
    apartment Flat 2
      area 71.5
      reading 2026-01-01 1290
      replaced 2026-02-10 old 1308.25 new 0
      reading 2026-04-01 23.75
  meter Riser B
    reading 2026-01-01 2750
    reading 2026-04-01 2809
    apartment Flat 3
      area 88
      reading 2026-01-01 377
      reading 2026-04-01 440.5
  meter Garden
    share equally
    reading 2026-01-01 58
    reading 2026-04-01 70
