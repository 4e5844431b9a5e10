// One wall, where all three people do their work.
import icons { Icon }
import ../../share/grid { Grid }
import ../../src/bathrooms { ShownBathroom }
import ../../src/walls { ShownWall }
import ./layout { Shell }
import ./sketch { sketch }
import ./starting { StartButton, StartedBadge }
import ./using_rows { UseRowsButton }
import ./wall_forms { WallEditor }
import ./workbench { Workbench }

view WallScreen(bathroom_id: Text, id: Text) at "/bathrooms/{bathroom_id}/walls/{id}" in Shell {
  live bathroom = await Server.bathrooms.get(bathroom_id)
  live walls = await Server.walls.list(bathroom_id)
  live usual_grid = @walls.filter_map(wall => wall.plan.grid).last()

  <main class="flow wall-screen">
    <nav class="wall-links" aria-label="Walls">
      <a href="/bathrooms/{bathroom_id}"><Icon name={icons.arrow_left}/>{@bathroom.name}</a>
      for wall in @walls {
        <a
          href="/bathrooms/{bathroom_id}/walls/{wall.id}"
          aria-current={if wall.id == id { "page" }}
        >
          {wall.name}
        </a>
      }
    </nav>
    if @walls.first_where(wall => wall.id == id) is some(wall) {
      <title>"{wall.name}, {@bathroom.name}"</title>
      // A change that was begun in another role would have no form to finish it in.
      <OpenWall
        key="{id} {@bathroom.role.name}"
        bathroom={@bathroom}
        wall={wall}
        usual_grid={@usual_grid}
      />
    } else {
      <h1>"That wall has been removed."</h1>
    }
  </main>
}

view OpenWall(bathroom: ShownBathroom, wall: ShownWall, usual_grid: Grid?) {
  live sketched = sketch(wall, bathroom.role)

  <WallHeader
    bathroom={bathroom}
    wall={wall}
    is_unsaved={@sketched.is_unsaved or @sketched.has_change}
  />
  <Workbench wall={wall} role={bathroom.role} usual_grid={usual_grid} sketch={@sketched}/>
}

view WallHeader(bathroom: ShownBathroom, wall: ShownWall, is_unsaved: Bool) {
  var is_editing = false

  <header>
    <hgroup><h1>{wall.name}</h1> <p>{wall.plan.area.describe()}</p></hgroup>
    <StartedBadge wall={wall}/>
    <button class="ghost wide-only" on.click={Window.print()}>
      <Icon name={icons.printer}/>"Print"
    </button>
    if bathroom.role.may(:manage) {
      <button on.click={@is_editing = true}>"Edit wall"</button>
    }
    if bathroom.role.may(:tile) and wall.plan.grid is not none {
      <UseRowsButton wall_id={wall.id}/>
      if wall.started_at is none { <StartButton wall={wall} is_unsaved={is_unsaved}/> }
    }
  </header>
  if @is_editing {
    <WallEditor bathroom_id={bathroom.id} wall={wall} on.close={@is_editing = false}/>
  }
}
