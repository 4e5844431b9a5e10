import email
import test_tabs { css }
import server/scenarios { TestClient, anonymous, as_user, checkpoint, wait }
import ./account
import ./bathrooms
import ./testing/people { Team, address_of, code_mailed_to, hired, joined, new_team, seen_place }
import ./testing/scene { play }

with scenarios

test "a plumber is invited before they have an account, accepts, and leaves" with test_tabs {
  play(() => {
    hana = joined("Hana")
    tab = hana.open_tab("/bathrooms/{hana.send(Server.bathrooms.add("Upstairs"))}")
    tab.type("Plumber's email", "PAT@Example.com")
    tab.click("Invite the plumber")
    expect tab.has_text(css(".crew"), "pat@example.com")

    pat = joined("Pat").open_tab("/", browser: "van")
    expect pat.has_text(css(".invitation"), "Hana has invited you to Upstairs as the plumber.")
    pat.click("Accept")
    expect pat.texts(css(".crew strong")) == ["Hana", "Pat", "Nobody yet"]
    expect not pat.is_visible("Invite the tiler")

    pat.click("Leave this bathroom")
    pat.click("Leave")
    expect pat.address() == "/" and not pat.is_visible("Upstairs")
  })
}

test "only the person who was invited can answer, and only for that trade" {
  play(() => {
    (hana, pat, mal) = (joined("Hana"), joined("Pat"), joined("Mal"))
    id = hana.send(Server.bathrooms.add("Upstairs"))
    hana.send(Server.crew.invite(id, :plumber, address_of("Pat")))
    expect mal.send(Server.crew.invitations()).is_empty()
    expect mal.send(Server.crew.accept(id, :plumber)) fails e and e.kind is :not_found
    expect mal.send(Server.crew.decline(id, :plumber)) fails e and e.kind is :not_found
    expect pat.send(Server.crew.accept(id, :tiler)) fails e and e.kind is :not_found
    expect pat.send(Server.bathrooms.get(id)) fails e and e.kind is :not_found

    pat.send(Server.crew.decline(id, :plumber))
    expect pat.send(Server.crew.accept(id, :plumber)) fails e
      and e.message == "That invitation is no longer open."
  })
}

test "nobody gets two parts, and no part gets two people" {
  play(() => {
    Team { bathroom, hana, .. } = new_team()
    expect hana.send(Server.crew.invite(bathroom, :tiler, address_of("Di"))) fails e
      and e.message == "Someone has already been invited as the tiler."
    hana.send(Server.crew.dismiss(bathroom, seen_place(hana, bathroom, :tiler)))
    expect hana.send(Server.crew.invite(bathroom, :tiler, address_of(each("Pat", "hana")))) fails e
      and e.message == "That person already has a part in this bathroom."
  })
}

test "someone who is removed sees nothing more, and can't come back by their invitation" {
  play(() => {
    Team { bathroom, hana, pat, tom } = new_team()
    dismissal = Server.crew.dismiss(bathroom, seen_place(hana, bathroom, :plumber))
    expect tom.send(dismissal) fails e and e.message == "Only the homeowner can do that."
    hana.send(dismissal)
    expect pat.send(Server.bathrooms.get(bathroom)) fails e and e.kind is :not_found
    expect pat.send(Server.crew.accept(bathroom, :plumber)) fails e and e.kind is :not_found

    // A page that still shows Pat doesn't remove the plumber who came after.
    _ = hired(hana, bathroom, "Di", :plumber)
    expect hana.send(dismissal) fails e and e.code == "changed_elsewhere"
  })
}

test "a page that still shows Pat doesn't remove another Pat who came after" {
  play(() => {
    Team { bathroom, hana, .. } = new_team()
    dismissal = Server.crew.dismiss(bathroom, seen_place(hana, bathroom, :plumber))
    hana.send(dismissal)
    namesake = joined("other-pat", known_as: "Pat")
    hana.send(Server.crew.invite(bathroom, :plumber, address_of("other-pat")))
    namesake.send(Server.crew.accept(bathroom, :plumber))

    expect hana.send(dismissal) fails e and e.code == "changed_elsewhere"
    expect namesake.send(Server.bathrooms.get(bathroom)).role is :plumber
  })
}

test "only the homeowner is sent the address of someone who has accepted" {
  play(() => {
    Team { bathroom, hana, tom, .. } = new_team()
    expect seen_place(hana, bathroom, :plumber).value.holder == :person("Pat", "pat@example.com")
    expect seen_place(tom, bathroom, :plumber).value.holder == :person("Pat", none)
    expect tom.send(Server.bathrooms.list())[0].bathroom.crew[0].holder == :person("Pat", none)
  })
}

// Joins as `typed`, with the code that's mailed to `mailbox`.
fn joined_at(typed: Str, mailbox: Str) -> TestClient {
  since = checkpoint()
  _ = anonymous().post_call(Server.account.join("Pat", typed, "a-password", none))
  joining = Server.account.join("Pat", typed, "a-password", code_mailed_to(mailbox, since))
  as_user("Pat").with_login(anonymous().post_call(joining))
}

fn invite_as_plumber(address: Str) -> Text {
  hana = joined("Hana")
  id = hana.send(Server.bathrooms.add("Upstairs"))
  hana.send(Server.crew.invite(id, :plumber, Email.read(address) else panic("that's an address")))
  id
}

// A browser may send either spelling of such a domain, and mail goes to the one in ASCII.
test "someone who joined with an accent in their domain gets their invitation" {
  play(() => {
    mailbox = "pat@xn--bcher-kva.example"
    pat = joined_at(each("pat@bücher.example", "Pat@BÜCHER.example", mailbox), mailbox)
    id = invite_as_plumber(mailbox)
    expect pat.send(Server.crew.invitations()).size == 1
    pat.send(Server.crew.accept(id, :plumber))
  })
}

// These have a full-width e, and the Kelvin sign for a K.
test "an address that only looks like the invited one doesn't get its invitation" {
  play(() => {
    lookalike = each("kim@\u{ff45}xample.com", "\u{212a}im@example.com")
    mal = joined_at(lookalike, lookalike)
    expect mal.send(Server.crew.accept(invite_as_plumber("kim@example.com"), :plumber)) fails e
      and e.kind is :not_found
  })
}

test "a domain that's stored as another is mailed its code as that one too" {
  play(() => {
    pat = joined_at("pat@wor\u{212a}.example", "pat@work.example")
    pat.send(Server.crew.accept(invite_as_plumber("pat@work.example"), :plumber))
  })
}

test "an acceptance that's slow to be answered doesn't drop a name that's being typed"
    with test_tabs {
  play(() => {
    (hana, pat) = (joined("Hana"), joined("Pat"))
    id = hana.send(Server.bathrooms.add("Upstairs"))
    hana.send(Server.crew.invite(id, :plumber, address_of("Pat")))
    tab = pat.open_tab("/")
    tab.set_network(:late_request(5s), only: "/_calls/crew/accept")
    tab.click("Accept")
    tab.type("Bathroom's name", "My own")
    wait(15s)
    expect tab.address() == "/" and tab.value("Bathroom's name") == "My own"
    expect tab.texts(css(".bathrooms h2")) == ["Upstairs"]
  })
}
