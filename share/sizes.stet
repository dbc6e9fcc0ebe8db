// The sizes that the table has a cell for.
import ./measures { Centimeters, Height, Meters, Width }

pub const width_step = 4
pub const height_step = 2

// A column's width in centimeters, and a row's height in meters.
pub type ColumnWidth = Int
  where 8 <= it <= 152 and it % width_step == 0, "Choose one of the table's widths."

pub type RowHeight = Int
  where 4 <= it <= 60 and it % height_step == 0, "Choose one of the table's heights."

pub data TreeSize { width: ColumnWidth, height: RowHeight }

pub fn TreeSize.nearest(width: Width, height: Height) -> TreeSize {
  // A tree that's exactly halfway goes in the larger size. The units are tenths.
  claim -20 <= width.units - result.width * 10 < 20
  claim -10 <= height.units - result.height * 10 < 10

  TreeSize {
    width: nearest_step(width.units, width_step),
    height: nearest_step(height.units, height_step),
  }
}

fn nearest_step(tenths: Int, step: Int) -> Int { (tenths + step * 5) / (step * 10) * step }

// The measurements of the trees that a size stands for, with both ends included.
pub data Bounds { narrowest: Centimeters, widest: Centimeters, shortest: Meters, tallest: Meters }

pub fn TreeSize.bounds(self) -> Bounds {
  // A tree is within them just if it can be entered, and then counts toward this size.
  claim every width: Centimeters {
    every height: Meters {
      (result.narrowest <= width <= result.widest and result.shortest <= height <= result.tallest)
        == (Width.of(width) is some(w)
          and Height.of(height) is some(h)
          and TreeSize.nearest(w, h) == self)
    }
  }

  Bounds {
    narrowest: Centimeters.units(@width * 10 - width_step * 5),
    widest: min(Centimeters.units(@width * 10 + width_step * 5 - 1), 152),
    shortest: Meters.units(@height * 10 - height_step * 5),
    tallest: min(Meters.units(@height * 10 + height_step * 5 - 1), 60),
  }
}

pub fn TreeSize.title(self) -> Text { "{@width} cm × {@height} m" }

// Of a short, thick tree and a tall, thin one, neither is the larger.
pub fn TreeSize.is_larger_than(self, other: TreeSize) -> Bool {
  @width >= other.width and @height >= other.height and self != other
}

// A block of the table, with its edges included.
pub data Extent {
  narrowest: ColumnWidth = 12,
  widest: ColumnWidth = 56,
  shortest: RowHeight = 10,
  tallest: RowHeight = 28,
}
  where narrowest <= widest and shortest <= tallest,
    "Each range has to run from the smaller size to the larger."

pub fn Extent.has(self, size: TreeSize) -> Bool {
  @narrowest <= size.width <= @widest and @shortest <= size.height <= @tallest
}

pub fn Extent.including(self, size: TreeSize) -> Extent {
  Extent {
    narrowest: min(@narrowest, size.width),
    widest: max(@widest, size.width),
    shortest: min(@shortest, size.height),
    tallest: max(@tallest, size.height),
  }
}

pub fn Extent.widths(self) -> List<ColumnWidth> {
  claim every width: ColumnWidth { result.has(width) == (@narrowest <= width <= @widest) } by {
    prove if @narrowest <= width <= @widest { result[(width - @narrowest) / width_step] == width }
  }

  claim every i, width in result {
    every j in 0..i { result[j] < width }
  }

  List.filled_by((@widest - @narrowest) / width_step + 1, i => @narrowest + i * width_step)
}

pub fn Extent.heights(self) -> List<RowHeight> {
  claim every height: RowHeight { result.has(height) == (@shortest <= height <= @tallest) } by {
    prove if @shortest <= height <= @tallest {
      result[(height - @shortest) / height_step] == height
    }
  }

  claim every i, height in result {
    every j in 0..i { result[j] < height }
  }

  List.filled_by((@tallest - @shortest) / height_step + 1, i => @shortest + i * height_step)
}

// This many columns fit across an A4 sheet.
pub const band_columns = 12

// The parts that a table is printed in, starting with the narrowest.
pub fn Extent.bands(self) -> List<Extent> {
  // Each size is in just one of them, and they have no others.
  claim every size: TreeSize {
    if @has(size) {
      any band in result { band.has(size) }
    }
  }

  claim every band in result {
    every size: TreeSize {
      if band.has(size) { @has(size) }
    }
  }

  claim every i, band in result {
    every j in 0..i { result[j].widest < band.narrowest }
  }

  // Each has all the heights and 12 widths, though the last may have fewer.
  claim every i, band in result {
    band.shortest == @shortest
      and band.tallest == @tallest
      and band.widest - band.narrowest <= 44
      and (band.widest - band.narrowest == 44 or i == result.size - 1)
  }

  span = band_columns * width_step
  List.filled_by((@widest - @narrowest) / span + 1, i => {
    narrowest = @narrowest + i * span
    Extent { ..self, narrowest, widest: min(narrowest + span - width_step, @widest) }
  })
}

// These go row by row, starting with the smallest.
pub fn Extent.sizes(self) -> List<TreeSize> {
  claim every size: TreeSize {
    result.has(size)
      == (@narrowest <= size.width <= @widest and @shortest <= size.height <= @tallest)
  }

  claim every i, size in result {
    every j, other in result { i == j or size != other }
  }

  (widths, heights) = (@widths(), @heights())
  var sizes = List<TreeSize>()
  for row, height in heights {
    invariant every size: TreeSize {
      sizes.has(size) == (heights[..row].has(size.height) and widths.has(size.width))
    }

    invariant every i, size in sizes {
      every j, other in sizes { i == j or size != other }
    }

    for column, width in widths {
      invariant every size: TreeSize {
        sizes.has(size)
          == ((heights[..row].has(size.height) and widths.has(size.width))
            or (size.height == height and widths[..column].has(size.width)))
      }

      invariant every i, size in sizes {
        every j, other in sizes { i == j or size != other }
      }

      sizes.push(TreeSize { width, height })
    }
  }

  sizes
}
