// A wall's plan, with the panels in which each person changes their part of it.
import widgets/tabs
import ../../share/grid { Grid }
import ../../share/roles { Role }
import ../../src/walls { ShownWall }
import ./cut_lists { CutList, DrillList }
import ./drawing { Drawing }
import ./fittings_panel { FittingsPanel }
import ./flag_list { FlagsCard }
import ./grid_panel { GridPanel }
import ./history_card { HistoryCard }
import ./openings_panel { OpeningsPanel }
import ./pipes_panel { PipesPanel }
import ./side_panel { Panel }
import ./sketch { sketch }
import ./sums { Sums }

pub view Workbench(wall: ShownWall, role: Role, usual_grid: Grid?, sketch: sketch) {
  live plan = sketch.plan
  live holes = @plan.holes()
  live laid = @plan.tiling()

  <div class="workbench">
    <figure class="board">
      <Drawing name={wall.name} sketch={sketch}/>
      <figcaption class="legend">
        <span class="key whole">"Whole tile"</span>
        <span class="key cut">"Cut piece"</span>
        <span class="key thin">"Sliver"</span>
        if sketch.is_unsaved {
          <span class="badge warning end">"Preview, not saved"</span>
        } else if role is not :tiler or sketch.may_move(:grid) {
          <span class="end hint">{hint(role)}</span>
        }
      </figcaption>
    </figure>
    <aside class="stack">
      <Panels wall={wall} role={role} usual_grid={usual_grid} sketch={sketch}/>
      if @laid is not none {
        <FlagsCard wall={wall} role={role} sketch={sketch}/>
      }
      <HistoryCard wall_id={wall.id}/>
    </aside>
    <div class="figures stack">
      if @laid is some(tiling) {
        <Sums laid={tiling}/>
        <CutList laid={tiling}/>
        if not @holes.is_empty() { <DrillList laid={tiling} holes={@holes}/> }
      }
    </div>
  </div>
}

table hint(role: Role) -> Str {
  :homeowner => "Drag a fitting to move it."
  :plumber   => "Drag an outlet to move it."
  :tiler     => "Drag the tiles to move the grid."
}

view Panels(wall: ShownWall, role: Role, usual_grid: Grid?, sketch: sketch) {
  <div class="card panels">
    <tabs.Tabs
      id="parts"
      aria-label="Parts of the plan"
      items={Panel.all}
      selected={sketch.panel}
      on.select={sketch.show(value)}
    >
      view label(panel) { {panel.title} }
    </tabs.Tabs>
    <tabs.Panel id="parts" class="stack">
      match sketch.panel {
        :grid => <GridPanel
          wall={wall}
          usual={usual_grid}
          may_edit={role.may(:tile)}
          sketch={sketch}
        />
        :fittings => <FittingsPanel wall={wall} may_edit={role.may(:fit)} sketch={sketch}/>
        :openings => <OpeningsPanel wall={wall} may_edit={role.may(:manage)} sketch={sketch}/>
        :pipes => <PipesPanel wall={wall} may_edit={role.may(:plumb)} sketch={sketch}/>
      }
    </tabs.Panel>
  </div>
}
