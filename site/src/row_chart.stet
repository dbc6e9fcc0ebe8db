// Draws one height's volumes against their widths, so that a dip or a long estimate stands out.
import ../../share/cells { Cell }
import ../../share/measures { Volume }
import ../../share/sizes { TreeSize }

// These are the edges of the plot, in the units of the viewBox.
const left = 34.0
const right = 264.0
const top = 20.0
const bottom = 120.0

data Point { cell: Cell, x: F64, y: F64 }

pub view RowChart(row: List<Cell>, chosen: TreeSize) {
  greatest = row.filter_map(cell => cell.figure.volume()).max() else return
  ceiling = ceiling_for(greatest)
  points = points_for(row, ceiling)

  <figure>
    <svg viewBox="0 0 280 140" role="img" aria-label="Volume by trunk width, at {chosen.height} m">
      <text x={left - 6.0} y="9" text-anchor="end">"m³"</text>
      for half in 0..=2 {
        y = bottom - (bottom - top) * F64(half) / 2.0
        <line class="rule" x1={left} x2={right} y1={y} y2={y}/>
        <text class="scale" x={left - 6.0} y={y + 3.0} text-anchor="end">
          {(ceiling * F64(half) / 2.0).to_fixed(1)}
        </text>
      }
      for i, cell in row key i {
        if i % row.size.ceil_div(6) == 0 {
          <text class="scale" x={x_at(i, row.size)} y="136" text-anchor="middle">
            "{cell.size.width}"
          </text>
        }
      }
      for i in 1..points.size { <Segment from={points[i - 1]} to={points[i]}/> }
      for point in points key point.cell.size.width {
        <Dot point={point} is_chosen={point.cell.size == chosen}/>
      }
    </svg>
    <figcaption>
      "Trees {chosen.height} m tall, by width in cm. Hollow dots are estimates."
    </figcaption>
  </figure>
}

view Segment(from: Point, to: Point) {
  <line
    class="segment"
    class.estimated={from.cell.figure is :estimated(_) or to.cell.figure is :estimated(_)}
    x1={from.x}
    y1={from.y}
    x2={to.x}
    y2={to.y}
  />
}

view Dot(point: Point, is_chosen: Bool) {
  <circle
    class="dot"
    class.estimated={point.cell.figure is :estimated(_)}
    class.suspicious={point.cell.is_suspicious}
    cx={point.x}
    cy={point.y}
    r="3.5"
  />
  if is_chosen { <circle class="ring" cx={point.x} cy={point.y} r="7.5"/> }
}

// The scale ends at a multiple of 0.2 m³, so that its middle is a round number too.
fn ceiling_for(greatest: Volume) -> F64 { F64(greatest.units.ceil_div(200)) / 5.0 }

fn x_at(column: Int, columns: Int) -> F64 {
  (left + (right - left) * F64(column) / F64(max(1, columns - 1))).round()
}

fn points_for(row: [Cell], ceiling: F64) -> List<Point> {
  var points = List<Point>()
  for i, cell in row {
    volume = cell.figure.volume() else continue
    share = F64(volume.units) / 1000.0 / ceiling
    points.push(Point { cell, x: x_at(i, row.size), y: (bottom - (bottom - top) * share).round() })
  }

  points
}
