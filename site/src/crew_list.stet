// The three people who plan a bathroom, with the homeowner's controls to invite and remove them.
import calls
import icons { Icon }
import widgets/dialog
import ../../share/roles { Role, Trade }
import ../../src/bathrooms { ShownBathroom }
import ../../src/crew { Place }
import ./layout { Field }

table duty(role: Role) -> Str {
  :homeowner => "Measures the walls, and places shelves and mirrors."
  :plumber   => "Marks the pipe outlets."
  :tiler     => "Sets the grid, and marks a wall as started."
}

pub view RoleIcon(role: Role) {
  <span class="role-icon {role.name}">
    match role {
      :homeowner => <Icon name={icons.house}/>
      :plumber => <Icon name={icons.wrench}/>
      :tiler => <Icon name={icons.grid_3x3}/>
    }
  </span>
}

pub view CrewList(bathroom: ShownBathroom) {
  <section>
    <h2>"People"</h2>
    <ul class="crew cards" tabindex="-1">
      <PersonCard role={:homeowner} name={bathroom.homeowner}></PersonCard>
      for place in bathroom.crew {
        <PlaceCard bathroom_id={bathroom.id} place={place} may_manage={bathroom.role.may(:manage)}/>
      }
    </ul>
  </section>
}

view PersonCard(role: Role, name: Str, children: view()) {
  <li class="card stack">
    <div class="person">
      <RoleIcon role={role}/>
      <div><small class="muted">{role.title()}</small> <strong>{name}</strong></div>
    </div>
    <p class="muted">{duty(role)}</p>
    children()
  </li>
}

view PlaceCard(bathroom_id: Text, place: Place, may_manage: Bool) {
  live decision = calls.deciding_on(place)
  live name = match place.holder {
    :nobody => "Nobody yet"
    :invited(_) => "Invited"
    :person(known_as, _) => known_as
  }

  fn remove() {
    detail = "Their work stays, for the next {place.trade.name} to carry on with."
    if await dialog.confirm(
      "Remove {@name}?",
      detail: detail,
      accept: "Remove",
      is_destructive: true,
    ) {
      await Server.crew.dismiss(bathroom_id, @decision.seen)
    }
  }

  <PersonCard role={place.trade.role()} name={@name}>
    if may_manage {
      match place.holder {
        :nobody => <InviteForm bathroom_id={bathroom_id} trade={place.trade}/>
        :invited(address) => {
          <p>
            "No email is sent, so tell them this site's address. They'll find the invitation when they sign in as {address else ""}."
          </p>
          <button class="small" on.click={await Server.crew.dismiss(bathroom_id, @decision.seen)}>
            "Withdraw the {place.trade.name}'s invitation"
          </button>
        }
        :person(_, _) => <button class="small" on.click={await remove()}>"Remove {@name}"</button>
      }
    }
  </PersonCard>
}

view InviteForm(bathroom_id: Text, trade: Trade) {
  <form on.submit={await Server.crew.invite(bathroom_id, trade, form)}>
    <Field
      label="{trade.role().title()}'s email"
      name="email"
      type="email"
      required
      autocomplete="off"
    />
    <button>"Invite the {trade.name}"</button>
  </form>
}
