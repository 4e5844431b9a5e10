// The drawing of a wall, to scale.
import extra/zoomable { Zoomable }
import ../../share/flags
import ../../share/plan { Part, Plan, Point }
import ./dragging { dragging }
import ./fixtures { FittingShape, OpeningShape, PipeShape }
import ./flag_pins { FlagPins, HoleAlarms }
import ./frame { Frame }
import ./name_tags { NameTags }
import ./sketch { sketch }
import ./tiles { Measurements, Tiles }

pub view Drawing(name: Str, sketch: sketch) {
  live plan = sketch.plan
  live frame = Frame(@plan.area)
  live laid = @plan.tiling()
  live tags = name_tags.tags(@frame, @plan)
  live drag = dragging(sketch, @frame)

  <Zoomable label="Drawing of {name}">
    <svg
      class="drawing"
      viewBox={@frame.view_box()}
      role="group"
      aria-label={name}
      style.--unit="{@frame.unit}px"
      style.--shape={F64(@frame.width()) / F64(@frame.height())}
      on.pointermove={@drag.follow(event)}
      on.pointerup={@drag.let_go()}
      on.pointercancel={@drag.let_go()}
    >
      <Movable part={:grid} sketch={sketch} drag={@drag}>
        <Tiles area={@plan.area} laid={@laid}/>
      </Movable>
      if @laid is some(tiling) { <Measurements frame={@frame} laid={tiling}/> }
      for id, opening in @plan.openings key id {
        <Movable part={:opening(id)} sketch={sketch} drag={@drag}>
          <OpeningShape opening={opening}/>
        </Movable>
      }
      if sketch.panel is :grid and @plan.place_of(:grid) is some(start) {
        <StartMark frame={@frame} at={start}/>
      }
      for id, fitting in @plan.fittings key id {
        <Movable part={:fitting(id)} sketch={sketch} drag={@drag}>
          <FittingShape frame={@frame} fitting={fitting}/>
        </Movable>
      }
      for id, pipe in @plan.pipes key id {
        <Movable part={:pipe(id)} sketch={sketch} drag={@drag}>
          <PipeShape frame={@frame} pipe={pipe}/>
        </Movable>
      }
      <NameTags tags={@tags}/>
      <HoleAlarms frame={@frame} found={sketch.flags}/>
      if @laid is some(tiling) {
        <FlagPins
          frame={@frame}
          laid={tiling}
          holes={@plan.holes()}
          tags={@tags}
          found={sketch.flags}
        />
      }
    </svg>
  </Zoomable>
}

// The empty handler makes this follow the pointer, whose moves then bubble to the drawing.
view Movable(part: Part, sketch: sketch, drag: dragging, children: view()) {
  <g
    class.movable={sketch.may_move(part)}
    class.picked={sketch.editing == some(part)}
    on.pointerdown={drag.grab(part, event)}
    on.pointermove={}
  >
    children()
  </g>
}

view StartMark(frame: Frame, at: Point) {
  <g class="start-mark" transform="translate({at.x} {-at.y})">
    <path d="M0 {-2 * frame.unit}V0H{2 * frame.unit}"/>
    <circle r={frame.unit / 3}/>
  </g>
}

pub view Thumbnail(plan: Plan) {
  live area = plan.area

  // At this size, thousands of tiles would be slow to draw and too small to see.
  live is_mosaic = plan.grid is some(grid)
    and @area.width * @area.height > 3_000 * grid.tile_width * grid.tile_height

  <svg
    class="thumbnail"
    viewBox="0 {-@area.height} {@area.width} {@area.height}"
    aria-hidden="true"
  >
    if @is_mosaic {
      <rect class="tiles" y={-@area.height} width={@area.width} height={@area.height}/>
    } else {
      <Tiles area={@area} laid={plan.tiling()}/>
    }
    for id, opening in plan.openings key id { <OpeningShape opening={opening}/> }
    for id, fitting in plan.fittings key id {
      <FittingShape frame={Frame(@area)} fitting={fitting}/>
    }
    for id, pipe in plan.pipes key id { <PipeShape frame={Frame(@area)} pipe={pipe}/> }
    <HoleAlarms frame={Frame(@area)} found={flags.of_plan(plan)}/>
  </svg>
}
