meter Main
  share equally
  reading 2026-01-01 1000
  reading 2026-04-01 1100
  apartment Flat 1
    reading 2026-01-01 200
    reading 2026-04-01 230
  apartment Flat 2
    reading 2026-01-01 500
    reading 2026-04-01 550
