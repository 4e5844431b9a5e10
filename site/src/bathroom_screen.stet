// One bathroom: its walls, and the people who work on it.
import calls
import editing { Draft }
import router
import widgets/dialog
import ../../src/bathrooms { ShownBathroom }
import ../../src/walls { ShownWall }
import ./crew_list { CrewList }
import ./cut_lists { OrderList }
import ./drawing { Thumbnail }
import ./flag_list { FlagBadge }
import ./layout { Field, Shell }
import ./starting { StartedBadge }
import ./wall_forms { NewWallDialog }
import ../../src/crew

view BathroomScreen(id: Text) at "/bathrooms/{id}" in Shell {
  live bathroom = await Server.bathrooms.get(id)
  live walls = await Server.walls.list(id)
  var is_editing = false
  var is_adding = false

  <title>{@bathroom.name}</title>
  <main class="flow">
    <header>
      <hgroup>
        <h1>{@bathroom.name}</h1>
        <p>"You're the {@bathroom.role.name}."</p>
      </hgroup>
      if @bathroom.role.may(:manage) {
        <button class="ghost" on.click={@is_editing = true}>"Edit bathroom"</button>
        <button class="primary" on.click={@is_adding = true}>"Add a wall"</button>
      } else {
        <button class="ghost" on.click={await leave(id)}>"Leave this bathroom"</button>
      }
    </header>
    if @walls.is_empty() {
      <p class="empty">
        if @bathroom.role.may(:manage) {
          "Start by measuring a wall that's going to be tiled."
        } else {
          "{@bathroom.homeowner} hasn't measured any walls yet."
        }
      </p>
    }
    <ul class="walls cards">
      for wall in @walls { <WallCard bathroom_id={id} wall={wall}/> }
    </ul>
    <OrderList plans={@walls.map(wall => wall.plan)}/>
    <CrewList bathroom={@bathroom}/>
  </main>
  if @is_adding {
    <NewWallDialog bathroom_id={id} on.close={@is_adding = false}/>
  }
  if @is_editing {
    <BathroomEditor bathroom={@bathroom} on.close={@is_editing = false}/>
  }
}

view WallCard(bathroom_id: Text, wall: ShownWall) {
  <li class="card link-card">
    <Thumbnail plan={wall.plan}/>
    <h2><a href="/bathrooms/{bathroom_id}/walls/{wall.id}">{wall.name}</a></h2>
    <p class="muted">{wall.plan.area.describe()}</p>
    <div class="row"><FlagBadge plan={wall.plan}/> <StartedBadge wall={wall}/></div>
  </li>
}

fn leave(id: Text) {
  detail = "Your work stays. To come back, you'll need a new invitation."
  if await dialog.confirm("Leave this bathroom?", detail: detail, accept: "Leave") {
    await Server.crew.leave(id)
    router.push("/")
  }
}

view BathroomEditor(bathroom: ShownBathroom, on.close) {
  var draft = Draft.of(bathroom.name)
  live decision = calls.deciding_on(bathroom)

  fn remove() {
    if await dialog.confirm("Remove {bathroom.name}?", accept: "Remove", is_destructive: true) {
      await Server.bathrooms.remove(@decision.seen)
      router.push("/")
    }
  }

  <dialog.Dialog aria-label="Edit bathroom" on.close={on.close()}>
    <form
      edits={edit @draft}
      key={bathroom.id}
      on.submit={
        await Server.bathrooms.rename(bathroom.id, form)
        on.close()
      }
    >
      <h2>"Edit bathroom"</h2>
      <Field label="Name" value={edit @draft} required/>
      <footer>
        <button type="button" class="ghost danger apart" on.click={await remove()}>
          "Remove bathroom"
        </button>
        <button class="primary">"Save"</button>
        <button type="button" on.click={on.close()}>"Cancel"</button>
      </footer>
    </form>
  </dialog.Dialog>
}
