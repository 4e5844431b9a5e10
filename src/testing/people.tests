// The people in a scene: their accounts, and their parts in a bathroom.
import calls { Seen }
import email { Email }
import test_tabs { BrowserTab }
import server/scenarios {
  Checkpoint, Reply, TestClient, anonymous, as_user, becomes_true, checkpoint, last_as_reply,
}
import ../../share/roles { Trade }
import ../account
import ../bathrooms
import ../crew { Place }

// ## Accounts

// `Server.FILE.NAME(…)` makes the call that the page would. A client's `send` sends it and returns
// the result, or fails as it would on the page. `post_call` returns the whole reply.
pub fn joined(name: Str, known_as: Str? = none) -> TestClient {
  since = checkpoint()
  _ = post_join(name, none, known_as: known_as)
  as_user(name).with_login(post_join(name, mailed_code(name, since), known_as: known_as))
}

pub fn post_join(name: Str, code: Text?, known_as: Str? = none) -> Reply {
  joining = Server.account.join(known_as else name, "{name}@example.com", "a-password", code)
  anonymous().post_call(joining)
}

pub fn mailed_code(name: Str, since: Checkpoint) -> Text {
  code_mailed_to("{name.lower_ascii()}@example.com", since)
}

// Returns the code in the newest mail to them, which starts with that or with a link that ends in
// it.
pub fn code_mailed_to(address: Str, since: Checkpoint) -> Text {
  to_them: Text = "MAIL {address}"
  expect becomes_true(20s, () => not since.outgoing_calls(to_them).is_empty())
  line = copy last_as_reply(since.outgoing_calls(to_them)).body.lines()[0]
  Text(line.cut('#').1 else line)
}

pub fn join_by_form(tab: BrowserTab, name: Str) {
  tab.click("Create an account")
  tab.type("Email", "{name}@example.com")
  tab.type("Name", name)
  tab.type("Password", "a-password")
  since = checkpoint()
  tab.click("Join")
  tab.type("Code", mailed_code(name, since))
  tab.click("Join")
}

pub fn sign_in_by_form(tab: BrowserTab, name: Str, password: Str) {
  tab.type("Email", "{name}@example.com")
  tab.type("Password", password)
  tab.click("Sign in")
}

// ## Teams

// Hana's bathroom, with Pat as its plumber and Tom as its tiler.
pub data Team { bathroom: Text, hana: TestClient, pat: TestClient, tom: TestClient }

pub fn new_team() -> Team {
  hana = joined("Hana")
  bathroom = hana.send(Server.bathrooms.add("Upstairs"))
  (pat, tom) = (hired(hana, bathroom, "Pat", :plumber), hired(hana, bathroom, "Tom", :tiler))
  Team { bathroom, hana, pat, tom }
}

pub fn hired(owner: TestClient, bathroom: Str, name: Str, trade: Trade) -> TestClient {
  person = joined(name)
  owner.send(Server.crew.invite(bathroom, trade, address_of(name)))
  person.send(Server.crew.accept(bathroom, trade))
  person
}

pub fn address_of(name: Str) -> Email {
  Email.read("{name}@example.com") else panic("that's an address")
}

pub fn seen_place(owner: TestClient, bathroom: Str, trade: Trade) -> Seen<Place> {
  Seen.of(owner.send(Server.bathrooms.get(bathroom)).crew[Int(trade)])
}
