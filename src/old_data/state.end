
288927373 12334 23 2 4499
