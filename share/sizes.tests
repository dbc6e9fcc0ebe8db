expect TreeSize.nearest(25.9, 16.9) == TreeSize { width: 24, height: 16 }
expect TreeSize.nearest(26, 17) == TreeSize { width: 28, height: 18 }
expect TreeSize.nearest(6, 3) == TreeSize { width: 8, height: 4 }
expect TreeSize.nearest(150, 60) == TreeSize { width: 152, height: 60 }

test "an extent's sizes go row by row" {
  sizes = Extent { narrowest: 20, widest: 24, shortest: 16, tallest: 18 }.sizes()
  expect sizes.map(size => size.title())
    == ["20 cm × 16 m", "24 cm × 16 m", "20 cm × 18 m", "24 cm × 18 m"]
}
