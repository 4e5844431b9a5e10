// The drawing of a wall, to scale.
import extra/zoomable { Zoomable }
import ../../share/plan { Plan }
import ./fixtures { FittingShape, PipeShape }
import ./flag_pins { FlagPins }
import ./frame { Frame }
import ./sketch { sketch }
import ./tiles { Measurements, Tiles }

pub view Drawing(name: Str, sketch: sketch) {
  live plan = sketch.plan
  live frame = Frame(@plan.area)
  live laid = @plan.tiling()

  <Zoomable label="Drawing of {name}">
    <svg
      class="drawing"
      viewBox={@frame.view_box()}
      role="group"
      aria-label={name}
      style.--unit="{@frame.unit}px"
      style.--shape={F64(@frame.width()) / F64(@frame.height())}
    >
      <Tiles area={@plan.area} laid={@laid}/>
      if @laid is some(tiling) { <Measurements frame={@frame} laid={tiling}/> }
      for id, fitting in @plan.fittings key id { <FittingShape frame={@frame} fitting={fitting}/> }
      for id, pipe in @plan.pipes key id { <PipeShape frame={@frame} pipe={pipe}/> }
      <FlagPins frame={@frame} found={sketch.flags}/>
    </svg>
  </Zoomable>
}

pub view Thumbnail(plan: Plan) {
  live area = plan.area

  <svg
    class="thumbnail"
    viewBox="0 {-@area.height} {@area.width} {@area.height}"
    aria-hidden="true"
  >
    <Tiles area={@area} laid={plan.tiling()}/>
    for id, fitting in plan.fittings key id {
      <FittingShape frame={Frame(@area)} fitting={fitting}/>
    }
    for id, pipe in plan.pipes key id { <PipeShape frame={Frame(@area)} pipe={pipe}/> }
  </svg>
}
