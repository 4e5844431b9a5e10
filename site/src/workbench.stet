// A wall's plan, with the panels in which each person changes their part of it.
import ../../share/grid { Grid }
import ../../share/roles { Role }
import ../../src/walls { ShownWall }
import ./drawing { Drawing }
import ./grid_panel { GridPanel }
import ./sketch { sketch }
import ./sums { Sums }

pub view Workbench(wall: ShownWall, role: Role, usual_grid: Grid?) {
  live sketched = sketch(wall.plan)
  live plan = @sketched.plan
  live laid = @plan.tiling()

  <div class="workbench">
    <figure class="board">
      <Drawing name={wall.name} sketch={@sketched}/>
      <figcaption class="legend">
        <span class="key whole">"Whole tile"</span>
        <span class="key cut">"Cut piece"</span>
        if @sketched.is_unsaved { <span class="badge warning end">"Not saved yet"</span> }
      </figcaption>
    </figure>
    <aside class="stack">
      <div class="card stack">
        <GridPanel wall={wall} usual={usual_grid} may_edit={role.may(:tile)} sketch={@sketched}/>
      </div>
    </aside>
    <div class="figures stack">
      if @laid is some(tiling) { <Sums laid={tiling}/> }
    </div>
  </div>
}
