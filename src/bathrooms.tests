import test_tabs { css, open_tab }
import server/scenarios
import ./account { join_by_form, joined }
import ./crew { Team, new_team }
import ./main { play }

with scenarios

test "someone joins, and adds a bathroom that only they see" with test_tabs {
  play(() => {
    tab = open_tab("/")
    join_by_form(tab, "Hana")
    tab.type("Bathroom's name", "Upstairs")
    tab.click("Add bathroom")
    tab.visit("/")
    expect tab.texts(css(".bathrooms h2")) == ["Upstairs"]
    expect joined("Mal").send(Server.bathrooms.list()).is_empty()
  })
}

test "signing out clears every tab" with test_tabs {
  play(() => {
    hana = joined("Hana")
    _ = hana.send(Server.bathrooms.add("Upstairs"))
    tab = hana.open_tab("/")
    hana.open_tab("/").click("Sign out")
    expect tab.is_visible("Sign in") and not tab.is_visible("Upstairs")
  })
}

test "the homeowner renames a bathroom and removes it, and nobody else can" with test_tabs {
  play(() => {
    Team { bathroom, hana, pat, .. } = new_team()
    expect pat.send(Server.bathrooms.rename(bathroom, Edit.of("Upstairs", "Mine"))) fails e
      and e.kind is :forbidden
    expect pat.send(Server.bathrooms.remove(bathroom, Seen.of("Upstairs"))) fails e
      and e.kind is :forbidden

    tab = hana.open_tab("/bathrooms/{bathroom}")
    tab.click("Edit bathroom")
    tab.type("Name", "Attic")
    tab.click("Save")
    expect pat.open_tab("/", browser: "van").texts(css(".bathrooms h2")) == ["Attic"]

    tab.click("Edit bathroom")
    tab.click("Remove bathroom")
    tab.click("Remove")
    expect tab.address() == "/" and pat.send(Server.bathrooms.list()).is_empty()
  })
}
