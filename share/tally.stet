// How much wood a lot holds, size by size and in all, and what it's worth.
import ./cells { Cell, VolumeTable }
import ./lot { Line }
import ./measures { CubicMeters, Volume }
import ./price { Money, Price }
import ./sizes { TreeSize }

// What the table says of a size. Unlike a Figure, it doesn't say what an estimate was drawn from,
// so it's the same for as long as it reads the same.
pub type Each = measured(Volume) | estimated(Volume) | no_figure

pub fn Each.volume(self) -> Volume? {
  match self {
    :measured(volume) | :estimated(volume) => volume
    :no_figure => none
  }
}

pub table Each.basis(self) -> Str {
  :measured(_)  => "measured"
  :estimated(_) => "estimate"
  :no_figure    => "no figure"
}

pub data Row { size: TreeSize, trees: Int, each: Each, is_suspicious: Bool }

pub fn Row.volume(self) -> CubicMeters? { (try @each.volume()) * @trees }

pub fn rows_of(lines: [Line], current: VolumeTable) -> List<Row> {
  // Each tree is counted once, in the row of its nearest size.
  claim result.sum(row => row.trees) == lines.sum(line => line.count)
  claim every line in lines {
    any row in result { row.size == line.size() }
  }

  claim every row in result {
    row.trees > 0 and row.trees == trees_of_size(lines, row.size)
  }

  claim every row in result { row.reads_as(current.cell(row.size)) }

  // They go narrowest first and then shortest, and no size comes twice.
  claim every i in 1..result.size {
    (result[i - 1].size.width, result[i - 1].size.height)
      < (result[i].size.width, result[i].size.height)
  }

  rows = trees_by_size(lines).map((size, trees) => row_for(size, trees, current.cell(size)))
  rows.sorted_by(row => (row.size.width, row.size.height))
}

fn trees_by_size(lines: [Line]) -> Map<TreeSize, Int> {
  claim result.values().sum() == lines.sum(line => line.count)
  claim every line in lines { result.has(line.size()) }
  claim every size, trees in result { trees > 0 and trees == trees_of_size(lines, size) }

  var found = Map<TreeSize, Int>()
  for done, line in lines {
    invariant found.values().sum() == lines[..done].sum(it => it.count)
    invariant every earlier in lines[..done] { found.has(earlier.size()) }
    invariant every size: TreeSize {
      (found.get(size) else 0) == trees_of_size(lines[..done], size)
    }

    invariant every _, trees in found { trees > 0 }

    found.get_or_insert(line.size(), 0) += line.count
  }

  found
}

fn row_for(size: TreeSize, trees: Int, cell: Cell) -> Row {
  each: Each = match cell.figure {
    :measured(volume) => :measured(volume)
    :estimated(estimate) => :estimated(estimate.volume)
    :blank => :no_figure
  }

  Row { size, trees, each, is_suspicious: cell.is_suspicious }
}

spec fn trees_of_size(lines: [Line], size: TreeSize) -> Int {
  lines.sum(line => if line.size() == size { line.count } else { 0 })
}

spec fn Row.reads_as(self, cell: Cell) -> Bool {
  @each.volume() == cell.figure.volume()
    and (@each is :estimated(_)) == (cell.figure is :estimated(_))
    and @is_suspicious == cell.is_suspicious
}

pub data Part { trees: Int = 0, volume: CubicMeters = 0 }

// The suspicious trees are also among the measured or the estimated ones.
pub data Totals {
  measured: Part = Part {},
  estimated: Part = Part {},
  without_figure: Int = 0,
  suspicious: Part = Part {},
}

pub fn Totals.of(rows: [Row]) -> Totals {
  claim result.measured.adds_up(rows.filter(row => row.each is :measured(_)))
  claim result.estimated.adds_up(rows.filter(row => row.each is :estimated(_)))
  claim result.suspicious.adds_up(rows.filter(row => row.is_suspicious))
  claim result.without_figure == rows.filter(row => row.each is :no_figure).sum(row => row.trees)

  // No tree is left out, or counted twice.
  claim result.trees() == rows.sum(row => row.trees)

  var totals = Totals {}
  for done, row in rows {
    invariant totals.measured.adds_up(rows[..done].filter(it => it.each is :measured(_)))
    invariant totals.estimated.adds_up(rows[..done].filter(it => it.each is :estimated(_)))
    invariant totals.suspicious.adds_up(rows[..done].filter(it => it.is_suspicious))
    invariant totals.trees() == rows[..done].sum(it => it.trees)

    match row.each {
      :measured(_) => totals.measured.add(row)
      :estimated(_) => totals.estimated.add(row)
      :no_figure => totals.without_figure += row.trees
    }

    if row.is_suspicious { totals.suspicious.add(row) }
  }

  totals
}

fn Part.add(edit self, row: Row) {
  @trees += row.trees
  if row.volume() is some(volume) { @volume += volume }
}

spec fn Part.adds_up(self, rows: [Row]) -> Bool {
  @trees == rows.sum(row => row.trees)
    and @volume.units == rows.sum(row => row.trees * (row.each.volume()?.units else 0))
}

pub fn Totals.trees(self) -> Int { @measured.trees + @estimated.trees + @without_figure }

// What has to be said beside a total.
pub type Caveat = estimated(CubicMeters) | suspicious(CubicMeters) | incomplete(trees: Int)

// These come together, so that nothing gets the volume alone.
pub fn Totals.total(self) -> (CubicMeters, List<Caveat>) {
  claim result.0 == @measured.volume + @estimated.volume
  claim every caveat: Caveat {
    result.1.has(caveat) == match caveat {
      :estimated(volume) => @estimated.trees > 0 and volume == @estimated.volume
      :suspicious(volume) => @suspicious.trees > 0 and volume == @suspicious.volume
      :incomplete(trees) => trees > 0 and trees == @without_figure
    }
  }

  var caveats = List<Caveat>()
  if @estimated.trees > 0 { caveats.push(:estimated(@estimated.volume)) }
  if @suspicious.trees > 0 { caveats.push(:suspicious(@suspicious.volume)) }
  if @without_figure > 0 { caveats.push(:incomplete(@without_figure)) }
  (@measured.volume + @estimated.volume, caveats)
}

pub fn Totals.value_at(self, price: Price) -> Money {
  // It's within half of 0.01 of the total times the price, and a half goes up.
  spec exact = (@measured.volume.units + @estimated.volume.units) * price.units
  claim if exact >= 0 { -500 < result.units * 1000 - exact <= 500 }

  Money(price).mul(@total().0, :half_up) else panic("the largest lot's value fits")
}
