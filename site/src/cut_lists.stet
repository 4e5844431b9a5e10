// The tables that the tiler works from, and the one that the homeowner buys from.
import fields
import extra/data_table
import ../../share/pieces { Piece }
import ../../share/plan { NamedHole, Plan }
import ../../share/takeoff
import ../../share/tiling { Tiling }
import ./one_page_table { OnePageTable }

data PieceRow { kind: Text, width: Int, height: Int, count: Int }
PieceRow is fields.Fields

pub view CutList(laid: Tiling) {
  live all = pieces.all(laid)
  live shaped = @all.filter(piece => not piece.cut_outs.is_empty())
  live rows = takeoff.batches(@all).map(batch => PieceRow {
    kind: if batch.is_whole { "Whole tile" } else { "Cut piece" },
    width: batch.width,
    height: batch.height,
    count: batch.count,
  })

  live columns = [
    data_table.column("kind", "Piece"),
    data_table.column("width", "Width"),
    data_table.column("height", "Height"),
    data_table.column("count", "Count"),
  ]

  <section class="cut-list">
    <h2>"Pieces, in millimeters"</h2>
    <OnePageTable
      label="Pieces"
      rows={@rows}
      id_of={row => "{row.width} {row.height}"}
      columns={@columns}
    />
  </section>
  if not @shaped.is_empty() { <ShapeList shaped={@shaped}/> }
}

data ShapeRow { place: Text, width: Int, height: Int, cut_outs: Text }
ShapeRow is fields.Fields

fn ShapeRow.new(piece: Piece) -> ShapeRow {
  bounds = piece.bounds
  cut_outs = piece.cut_outs.map(it => {
    "{it.width()} × {it.height()} at {it.left - bounds.left}, {it.bottom - bounds.bottom}"
  })

  ShapeRow {
    place: "Row {piece.row}, piece {piece.number}",
    width: bounds.width(),
    height: bounds.height(),
    cut_outs: cut_outs.join(" and "),
  }
}

view ShapeList(shaped: List<Piece>) {
  live rows = shaped.map(piece => ShapeRow(piece))
  live columns = [
    data_table.column("place", "Where"),
    data_table.column("width", "Width"),
    data_table.column("height", "Height"),
    data_table.column("cut_outs", "Cut out"),
  ]

  <section class="shape-list">
    <h2>"Shaped pieces, in millimeters"</h2>
    <p class="muted">
      "Rows count from the floor, and pieces from the left. Each cut-out has its size, and then its distance from the piece's left and bottom."
    </p>
    <OnePageTable
      label="Shaped pieces"
      rows={@rows}
      id_of={row => row.place}
      columns={@columns}
      cards
    />
  </section>
}

data HoleRow {
  position: Int,
  name: Text,
  diameter: Int,
  place: Text,
  from_left: Int?,
  from_bottom: Int?,
}

HoleRow is fields.Fields

// A hole has a row for each piece that it cuts into, or else one that says where it is.
fn hole_rows(laid: Tiling, position: Int, named: NamedHole) -> List<HoleRow> {
  is_in_opening = laid.openings.any(it => it.rect().covers(named.hole.x, named.hole.y))
  unmarked = HoleRow {
    position,
    name: named.name,
    diameter: named.hole.diameter,
    place: if is_in_opening { "In an opening" } else { "In a joint" },
    from_left: none,
    from_bottom: none,
  }

  marks = takeoff.marks(laid, named.hole)
  if marks.is_empty() { return [unmarked] }
  marks.map(mark => HoleRow {
    ..unmarked,
    place: "Row {mark.row}, piece {mark.piece}",
    from_left: mark.from_left,
    from_bottom: mark.from_bottom,
  })
}

pub view DrillList(laid: Tiling, holes: List<NamedHole>) {
  live rows = List.filled_by(holes.size, i => i).flat_map(i => hole_rows(laid, i, holes[i]))
  live columns = [
    data_table.column("name", "Hole"),
    data_table.column("place", "Where"),
    data_table.column("diameter", "Ø"),
    data_table.column("from_left", "From left"),
    data_table.column("from_bottom", "From bottom"),
  ]

  <section class="drill-list">
    <h2>"Holes to drill"</h2>
    <p class="muted">
      "Rows count from the floor, and pieces from the left. A hole is listed for each piece that it cuts into, with its center measured from that piece's left and bottom, in millimeters. A negative number means that the center is off the piece, that far to its left or below it."
    </p>
    <OnePageTable
      label="Holes to drill"
      rows={@rows}
      id_of={row => "{row.position} {row.place}"}
      columns={@columns}
      cards
    />
  </section>
}

data OrderRow { size: Text, whole: Int, cut: Int, to_buy: Int }
OrderRow is fields.Fields

pub view OrderList(plans: List<Plan>) {
  live rows = takeoff.orders(plans).map(order => OrderRow {
    size: "{order.long_side} × {order.short_side} mm",
    whole: order.whole,
    cut: order.cut,
    to_buy: order.with_spares(),
  })

  live columns = [
    data_table.column("size", "Tile"),
    data_table.column("whole", "Whole"),
    data_table.column("cut", "Cut"),
    data_table.column("to_buy", "To buy"),
  ]
  live left_out = plans.count(plan => plan.grid is none)

  if not @rows.is_empty() {
    <section class="order-list">
      <h2>"Tiles to buy"</h2>
      <p class="muted">
        "That's a tile for each piece, and a tenth more for spares."
        if @left_out > 0 {
          " It leaves out {@left_out.with_noun("wall", "walls")} with no grid yet."
        }
      </p>
      <OnePageTable label="Tiles to buy" rows={@rows} id_of={row => row.size} columns={@columns}/>
    </section>
  }
}
