// The drawing of a wall's tiles, and of the measurements around it.
import ../../share/flags { is_thin }
import ../../share/line { Line }
import ../../share/pieces { Piece }
import ../../share/plan { Area }
import ../../share/rect { Rect }
import ../../share/tiling { Tiling }
import ../../share/ways { Way }
import ./frame { Frame }

type Shade = whole | cut | thin

data Patch { shade: Shade, outline: Text }

fn outline(rect: Rect) -> Text {
  "M{rect.left} {-rect.bottom}h{rect.width()}v{-rect.height()}h{-rect.width()}z"
}

// Only the thin parts of a shaped piece are drawn as slivers, over the rest of it.
fn patches(laid: Tiling) -> List<Patch> {
  var found = List<Patch>()
  for piece in pieces.all(laid) {
    if piece.cut_outs.is_empty() {
      found.push(Patch { shade: shade_of(laid, piece), outline: outline(piece.bounds) })
      continue
    }

    edges = outline(piece.bounds) + piece.cut_outs.map(outline).join("")
    found.push(Patch { shade: :cut, outline: edges })
    for cell in pieces.cells(piece.bounds, piece.cut_outs) {
      if is_in_sliver(laid, cell) { found.push(Patch { shade: :thin, outline: outline(cell) }) }
    }
  }

  found
}

fn shade_of(laid: Tiling, rectangle: Piece) -> Shade {
  if rectangle.is_whole { return :whole }
  if is_in_sliver(laid, rectangle.bounds) { :thin } else { :cut }
}

fn is_in_sliver(laid: Tiling, cell: Rect) -> Bool {
  is_thin(Way(laid, :sideways, cell.bottom).span_at(cell.left), laid.thinnest_piece)
    or is_thin(Way(laid, :vertical, cell.left).span_at(cell.bottom), laid.thinnest_piece)
}

// A wall may have thousands of tiles, so all those of one shade are a single path.
pub view Tiles(area: Area, laid: Tiling?) {
  live all = laid.map(tiling => patches(tiling)) else []

  <rect
    class={if laid is none { "plaster" } else { "grout" }}
    y={-area.height}
    width={area.width}
    height={area.height}
  />
  for shade in Shade.all key shade {
    <path
      class="tiles {shade.name}"
      d={@all.filter(it => it.shade == shade).map(it => it.outline).join("")}
    />
  }
}

// The bottom row is measured below the wall. In a brick pattern, the other course is measured above
// it, in the highest row that has it.
pub view Measurements(frame: Frame, laid: Tiling) {
  live gap = frame.unit

  for i, course in laid.courses() key i {
    <g
      class="chain across"
      transform="translate(0 {if i == 0 { @gap } else { -frame.area.height - @gap }})"
    >
      <Chain way={outermost(laid, course, i > 0)} unit={frame.unit} is_above={i > 0}/>
    </g>
  }
  <g class="chain up" transform="translate({-@gap} 0) rotate(-90)">
    <Chain way={ways.floor_to_top(laid)} unit={frame.unit} is_above={true}/>
  </g>
}

fn outermost(laid: Tiling, course: Line, is_top: Bool) -> Way {
  rows = laid.up.spans().filter(it => it.kind is not :joint and laid.course_at(it.from) == course)
  Way(laid, :sideways, if is_top { rows[rows.size - 1].to - 1 } else { rows[0].from })
}

// A stretch of a way that gets one label: a cut piece, an opening, or a run of whole tiles.
data Stretch { from: Int, to: Int, label: Text }

fn stretches(way: Way) -> List<Stretch> {
  var found = List<Stretch>(), run = 0
  for span in way.spans() {
    if span.kind is :joint { continue }
    run = if span.kind is :whole { run + 1 } else { 0 }
    from = if run > 1 { found.remove(found.size - 1).from } else { span.from }
    label = if run > 0 { "{run} × {span.size()}" } else { "{span.size()}" }
    found.push(Stretch { from, to: span.to, label })
  }

  found
}

// The middle of each label. Beside a door two narrow cuts may be neighbors, so labels push each
// other aside, as far as the drawing's margin. On a phone, a digit is about a unit wide.
fn label_places(all: [Stretch], length: Int, unit: Int) -> List<Int> {
  (first_edge, last_edge) = (-3 * unit, length + 3 * unit)
  letters = all.map(stretch => stretch.label.char_count() + 1)
  letter_width = min(unit, (last_edge - first_edge) / max(letters.sum(), 1))
  halves = letters.map(count => count * letter_width / 2)
  var places = all.map(stretch => (stretch.from + stretch.to) / 2), edge = first_edge
  for i, half in halves {
    places[i] = max(places[i], edge + half)
    edge = places[i] + half
  }

  edge = last_edge
  for i, half in reverse halves {
    places[i] = min(places[i], edge - half)
    edge = places[i] - half
  }

  places
}

view Chain(way: Way, unit: Int, is_above: Bool) {
  live all = stretches(way)
  live places = label_places(@all, way.line.length, unit)

  for i, stretch in @all key i {
    (from, to) = (stretch.from, stretch.to)
    <path d="M{from} {-unit / 3}v{unit * 2 / 3}M{from} 0H{to}M{to} {-unit / 3}v{unit * 2 / 3}"/>
    <text x={@places[i]} y={if is_above { -unit * 6 / 5 } else { unit * 6 / 5 }}>
      {stretch.label}
    </text>
  }
}
