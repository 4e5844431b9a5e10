// A wall's plan, with the panels in which each person changes their part of it.
import ../../share/grid { Grid }
import ../../share/roles { Role }
import ../../share/tiling { Tiling }
import ../../src/walls { ShownWall }
import ./grid_panel { GridPanel }
import ./sketch { sketch }
import ./sums { Sums }

pub view Workbench(wall: ShownWall, role: Role, usual_grid: Grid?) {
  live sketched = sketch(wall.plan)
  live plan = @sketched.plan
  live laid = @plan.grid.map(grid => Tiling(@plan.area, grid))

  <div class="workbench">
    <aside class="stack">
      <div class="card stack">
        <GridPanel wall={wall} usual={usual_grid} may_edit={role.may(:tile)} sketch={@sketched}/>
      </div>
    </aside>
    <div class="figures stack">
      if @laid is some(tiling) { <Sums laid={tiling}/> }
    </div>
  </div>
}
