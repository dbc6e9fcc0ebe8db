import ../src/tabulate { table_of }
import ./measures { Centimeters, Height, Meters, Width }
import ./lot { Count }
import ./plan { Plan }
import ./tree { Sample }

fn size(width: Int, height: Int) -> TreeSize { TreeSize { width, height } }

fn first_table() -> VolumeTable {
  samples = [
    Sample { size: size(20, 16), volume: 0.24 },
    Sample { size: size(32, 16), volume: 0.6 },
    Sample { size: size(24, 18), volume: 0.3 },
  ]

  table_of(samples, Plan {})
}

fn line(width: Width, height: Height, count: Count) -> Line { Line { width, height, count } }

test "each line goes to its nearest size, and the totals keep each kind of figure apart" {
  lines = [
    line(20, 16, 10), line(21.9, 16.9, 1), line(22, 15, 2), line(28, 16, 5), line(24, 17, 3),
    line(36, 16, 4),
  ]

  rows = rows_of(lines, first_table())
  expect rows == [
    Row { size: size(20, 16), trees: 11, each: :measured(0.24), is_suspicious: false },
    Row { size: size(24, 16), trees: 2, each: :estimated(0.36), is_suspicious: true },
    Row { size: size(24, 18), trees: 3, each: :measured(0.3), is_suspicious: true },
    Row { size: size(28, 16), trees: 5, each: :estimated(0.48), is_suspicious: false },
    Row { size: size(36, 16), trees: 4, each: :no_figure, is_suspicious: false },
  ]

  totals = Totals.of(rows)
  expect totals == Totals {
    measured: Part { trees: 14, volume: 3.54 },
    estimated: Part { trees: 7, volume: 3.12 },
    without_figure: 4,
    suspicious: Part { trees: 5, volume: 1.62 },
  }

  expect totals.trees() == 25
  expect totals.total() == (6.66, [:estimated(3.12), :suspicious(1.62), :incomplete(4)])
}

test "a lot with no lines has nothing, and isn't incomplete" {
  totals = Totals.of(rows_of([], first_table()))
  expect totals.trees() == 0 and totals.total() == (0, [])
}

test "a size beyond the table has no figure" {
  rows = rows_of([line(152, 60, 999), line(6, 3, 1)], first_table())
  expect rows.map(row => (row.size, row.volume())) == [(size(8, 4), none), (size(152, 60), none)]
  expect Totals.of(rows).total() == (0, [:incomplete(1000)])
}

// ## A plain model, which looks up one line at a time and adds by hand

// These are close together, so that lines share sizes and meet gaps, flags and blanks.
type Column = Int where 4 <= it <= 8
type Level = Int where 8 <= it <= 9
type Liters = Int where 1 <= it <= 100_000
type Millimeters = Int where 130 <= it <= 350
type Decimeters = Int where 145 <= it <= 195

// Of two that are as near, this gives the larger.
fn model_nearest(tenths: Int, step: Int) -> Int {
  List.filled_by(40, i => i * step).min_by(it => ((it * 10 - tenths).abs(), -it)) else panic("none")
}

test "a tally agrees with looking up each line" (
  felled: List<(Column, Level, Liters)>,
  standing: List<(Millimeters, Decimeters, Count)>,
) {
  samples = felled.map(((column, level, liters)) => {
    Sample { size: size(column * 4, level * 2), volume: CubicMeters.units(liters) }
  })

  current = table_of(samples, Plan {})
  var model = Totals {}, sizes = Set<(Int, Int)>()
  for (across, up, count) in standing {
    (width, height) = (model_nearest(across, 4), model_nearest(up, 2))
    sizes.add((width, height))
    cell = current.cell(size(width, height))
    each = cell.figure.volume() else {
      model.without_figure += count
      continue
    }

    edit part = if cell.tree_count > 0 { model.measured } else { model.estimated }
    part.trees += count
    part.volume += each * count
    if cell.is_suspicious {
      model.suspicious.trees += count
      model.suspicious.volume += each * count
    }
  }

  lines =
    standing.map(((across, up, count)) => line(Centimeters.units(across), Meters.units(up), count))
  rows = rows_of(lines, current)
  expect Totals.of(rows) == model
  var in_order = List<(Int, Int)>()
  for found in sizes { in_order.push(found) }
  expect rows.map(row => (Int(row.size.width), Int(row.size.height))) == in_order.sorted()
}

// ## A lot's value

test "the whole total is valued and rounded once, and a half goes up" {
  totals = Totals {
    measured: Part { trees: 14, volume: 3.54 },
    estimated: Part { trees: 7, volume: 3.12 },
  }

  prices: List<Price> = [85.5, 92.25, 85.52, 0.01, 200]
  expect prices.map(price => totals.value_at(price)) == [569.43, 614.39, 569.56, 0.07, 1332]
}

// Two of these are as much as a lot can hold.
type LotLiters = Int where 0 <= it <= 99_900_000_000

// This goes by the product's digits, as one would on paper.
test "a value agrees with long multiplication" (
  measured: LotLiters,
  estimated: LotLiters,
  price: Price,
) {
  totals = Totals {
    measured: Part { trees: 1, volume: CubicMeters.units(measured) },
    estimated: Part { trees: 1, volume: CubicMeters.units(estimated) },
  }

  product = (measured + estimated) * price.units
  expect totals.value_at(price).units
    == product / 1000 + (if product / 100 % 10 >= 5 { 1 } else { 0 })
}
