// A wall's grid in words, and the tiler's form for it.
import calls { Edit }
import editing { Draft }
import ../../share/grid { Grid, Pattern }
import ../../src/grids
import ../../src/walls { ShownWall }
import ./layout { MmField }
import ./part_form { PartForm }
import ./part_requests { part_requests }
import ./sketch { sketch }
import ./trial { Trial }

// `usual` is another wall's grid. A new one starts from it, so that the rows meet in the corners.
pub view GridPanel(wall: ShownWall, usual: Grid?, may_edit: Bool, sketch: sketch) {
  live is_open = may_edit and wall.started_at is none

  if @is_open and sketch.editing is some(:grid) {
    <GridForm key={wall.id} wall={wall} usual={usual else first_grid} sketch={sketch}/>
  } else {
    if wall.plan.grid is some(grid) {
      <GridFacts grid={grid}/>
    } else {
      <p class="empty">"The tiler hasn't set this wall's grid yet."</p>
    }
    if wall.started_at is not none {
      <p class="muted">"Tiling has started, so nobody can change this grid."</p>
    }
    if @is_open {
      <button on.click={sketch.open(:grid)}>
        if wall.plan.grid is none { "Set the grid" } else { "Change the grid" }
      </button>
    }
  }
}

const first_grid = Grid { tile_width: 300, tile_height: 300, joint: 3 }

view GridFacts(grid: Grid) {
  <dl class="facts">
    <div><dt>"Tile"</dt> <dd>"{grid.tile_width} × {grid.tile_height} mm"</dd></div>
    <div><dt>"Joint"</dt> <dd>"{grid.joint} mm"</dd></div>
    <div><dt>"Pattern"</dt> <dd>{grid.pattern.title()}</dd></div>
    <div><dt>"Start"</dt> <dd>"{grid.start_x} across, {grid.start_y} up"</dd></div>
    <div><dt>"Thinnest piece"</dt> <dd>"{grid.thinnest_piece} mm"</dd></div>
    <div><dt>"Hole to edge"</dt> <dd>"{grid.hole_margin} mm"</dd></div>
  </dl>
}

view GridForm(wall: ShownWall, usual: Grid, sketch: sketch) {
  var draft = Draft.of(wall.plan.grid).preset((edit new) => {
    if wall.plan.grid is none { new.set(Grid { ..usual, start_x: 0 }) }
  })

  live typed: Grid? = @draft.value() else none
  live requests =
    part_requests<Grid?>(:grid, sketch, on.change: await Server.grids.set(wall.id, value))

  fn center(on_tile: Bool) {
    grid = @typed else return
    @draft.start_x.set(grid.centered_start(wall.plan.area.width, on_tile))
  }

  fn change(entered: Edit<Grid?>) { await @requests.change(entered) }

  <PartForm
    aria-label="Grid"
    edits={edit @draft}
    key={wall.id}
    part={:grid}
    trial={@typed.map(grid => Trial.grid(grid))}
    sketch={sketch}
    on.move={
      @draft.start_x.set(value.x)
      @draft.start_y.set(value.y)
    }
    on.submit={await change(form)}
  >
    <MmField label="Tile width" value={edit @draft.tile_width} autofocus/>
    <MmField label="Tile height" value={edit @draft.tile_height}/>
    <MmField label="Joint" value={edit @draft.joint}/>
    <label>
      "Pattern"
      <select value={edit @draft.pattern}>
        for pattern in Pattern.all { <option value={pattern.name}>{pattern.title()}</option> }
      </select>
    </label>
    <MmField label="Start from left" value={edit @draft.start_x}/>
    <MmField label="Start from floor" value={edit @draft.start_y}/>
    <button type="button" class="small" on.click={center(true)}>"Center a tile"</button>
    <button type="button" class="small" on.click={center(false)}>"Center a joint"</button>
    <MmField label="Thinnest piece" value={edit @draft.thinnest_piece}/>
    <MmField label="Hole to edge" value={edit @draft.hole_margin}/>
    view hint() {
      <small class="muted">"The start is the bottom left corner of any one tile."</small>
    }
  </PartForm>
}
