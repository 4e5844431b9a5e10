// The drawing of a wall's tiles, and of the measurements around it.
import ../../share/flags { is_thin }
import ../../share/grid { Margin }
import ../../share/line { Line, Span }
import ../../share/plan { Area }
import ../../share/tiling { Tiling }
import ./frame { Frame }

type Shade = whole | cut | thin

data Piece { across: Span, up: Span, shade: Shade }

fn Piece.new(across: Span, up: Span, thinnest: Margin) -> Piece {
  shade: Shade = if is_thin(across, thinnest) or is_thin(up, thinnest) {
    :thin
  } else if across.kind is :whole and up.kind is :whole {
    :whole
  } else {
    :cut
  }

  Piece { across, up, shade }
}

fn Piece.outline(self) -> Text {
  "M{@across.from} {-@up.from}h{@across.size()}v{-@up.size()}h{-@across.size()}z"
}

fn pieces(laid: Tiling) -> List<Piece> {
  laid.rows().flat_map(row => {
    row.spans
      .filter(span => span.kind is not :joint)
      .map(span => Piece(span, row.band, laid.thinnest_piece))
  })
}

// A wall may have thousands of tiles, so all those of one shade are a single path.
pub view Tiles(area: Area, laid: Tiling?) {
  live all = laid.map(tiling => pieces(tiling)) else []

  <rect
    class={if laid is none { "plaster" } else { "grout" }}
    y={-area.height}
    width={area.width}
    height={area.height}
  />
  for shade in Shade.all key shade {
    <path
      class="tiles {shade.name}"
      d={@all.filter(it => it.shade == shade).map(Piece.outline).join("")}
    />
  }
}

// The bottom row is measured below the wall. In a brick pattern, the next is measured above it.
pub view Measurements(frame: Frame, laid: Tiling) {
  live gap = frame.unit

  for i, course in laid.courses() key i {
    <g
      class="chain across"
      transform="translate(0 {if i == 0 { @gap } else { -frame.area.height - @gap }})"
    >
      <Chain line={course} unit={frame.unit} is_above={i > 0}/>
    </g>
  }
  <g class="chain up" transform="translate({-@gap} 0) rotate(-90)">
    <Chain line={laid.up} unit={frame.unit} is_above={true}/>
  </g>
}

// A stretch of a line that gets one label: a cut piece, or the run of whole tiles.
data Stretch { from: Int, to: Int, label: Text }

fn stretches(line: Line) -> List<Stretch> {
  spans = line.spans()
  var found = spans
    .filter(span => span.kind is :cut)
    .map(span => Stretch { from: span.from, to: span.to, label: "{span.size()}" })

  whole = spans.filter(span => span.kind is :whole)
  if whole.first() is some(first) and whole.last() is some(last) {
    found.push(Stretch { from: first.from, to: last.to, label: "{whole.size} × {line.tile}" })
  }

  found.sorted_by(stretch => stretch.from)
}

view Chain(line: Line, unit: Int, is_above: Bool) {
  for i, stretch in stretches(line) key i {
    (from, to) = (stretch.from, stretch.to)
    <path d="M{from} {-unit / 3}v{unit * 2 / 3}M{from} 0H{to}M{to} {-unit / 3}v{unit * 2 / 3}"/>
    <text x={(from + to) / 2} y={if is_above { -unit * 6 / 5 } else { unit * 6 / 5 }}>
      {stretch.label}
    </text>
  }
}
