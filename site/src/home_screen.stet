// The first screen: someone's invitations, and the bathrooms that they have a part in.
import form_state
import router
import ../../src/bathrooms { ListedBathroom }
import ../../src/crew { Invitation }
import ./drawing { Thumbnail }
import ./layout { Field, Shell }

const form_id = "new-bathroom"

view HomeScreen() at "/" in Shell {
  live mine = await Server.bathrooms.list()
  live invitations = await Server.crew.invitations()

  <title>"Your bathrooms"</title>
  <main class="flow">
    <h1>"Your bathrooms"</h1>
    for invitation in @invitations key invitation.bathroom_id {
      <InvitationCard invitation={invitation}/>
    }
    if @mine.is_empty() and @invitations.is_empty() {
      <p class="empty">
        "If it's your bathroom, add it below. If you're the plumber or the tiler, ask the homeowner to invite the address that you signed in with."
      </p>
    }
    <ul class="bathrooms cards">
      for listed in @mine key listed.bathroom.id { <BathroomCard listed={listed}/> }
    </ul>
    <section>
      <h2>"Plan a bathroom of your own"</h2>
      <form
        id={form_id}
        class="inline-form"
        on.submit={
          id = await Server.bathrooms.add(form)
          form.reset()
          router.push("/bathrooms/{id}")
        }
      >
        <Field label="Bathroom's name" name="name" placeholder="Upstairs bathroom" required/>
        <button class="primary">"Add bathroom"</button>
      </form>
    </section>
  </main>
}

view InvitationCard(invitation: Invitation) {
  live id = invitation.bathroom_id

  <div class="invitation card row">
    <p>
      "{invitation.homeowner} has invited you to "
      <strong>{invitation.bathroom}</strong>
      " as the {invitation.trade.name}."
    </p>
    <div class="row end">
      <button class="ghost" on.click={await Server.crew.decline(@id, invitation.trade)}>
        "Decline"
      </button>
      <button
        class="primary"
        on.click={
          bathroom_id = @id
          await Server.crew.accept(bathroom_id, invitation.trade)
          // Leaving would drop a name that's being typed below.
          if not form_state.is_dirty(form_id) { router.push("/bathrooms/{bathroom_id}") }
        }
      >
        "Accept"
      </button>
    </div>
  </div>
}

view BathroomCard(listed: ListedBathroom) {
  live bathroom = listed.bathroom

  <li class="card link-card">
    if listed.cover is some(plan) {
      <Thumbnail plan={plan}/>
    } else {
      <div class="thumbnail blank muted">"No walls measured yet"</div>
    }
    <h2><a href="/bathrooms/{@bathroom.id}">{@bathroom.name}</a></h2>
    <p class="muted">
      if @bathroom.role is :homeowner {
        "Your own"
      } else {
        "{@bathroom.role.title()} for {@bathroom.homeowner}"
      }
    </p>
    <div class="row">
      <span class="badge">{listed.walls.with_noun("wall", "walls")}</span>
      if listed.started > 0 {
        <span class="badge primary">"{listed.started} started"</span>
      }
      if listed.flags > 0 {
        <span class="badge danger">{listed.flags.with_noun("flag", "flags")}</span>
      }
    </div>
  </li>
}
