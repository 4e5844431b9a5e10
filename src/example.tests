// Follows the example in README.md, step by step.
import test_tabs { css, open_tab }
import server/scenarios
import ./testing/people { join_by_form }
import ./testing/scene { play }

with scenarios

test "the README's example gives the figures that it shows" with test_tabs {
  play(() => {
    tab = open_tab("/")
    join_by_form(tab, "Hana")
    tab.type("Bathroom's name", "Upstairs")
    tab.click("Add bathroom")
    tab.type("Tiler's email", "tom@example.com")
    tab.click("Invite the tiler")
    tab.click("Add a wall")
    tab.type("Name", "Basin wall")
    tab.type("Width", "1830")
    tab.type("Height", "1200")
    tab.click("Add wall")

    tab.click("Sign out")
    join_by_form(tab, "Tom")
    tab.click("Accept")
    tab.click("Basin wall")
    tab.click("Set the grid")
    tab.click("Save grid")
    across = css(".sums div:first-child dd")
    expect tab.texts(across) == ["6 × 300 tiles + 12 cut + 6 × 3 joints = 1830 mm"]
    expect tab.texts(css(".flags p")) == ["12 mm sliver at the right end"]
    expect tab.texts(css(".suggestion")) == ["Shift the grid 38 mm left. That clears every flag."]

    tab.click("Shift 38 mm left")
    expect tab.is_visible("All clear")
    expect tab.texts(across) == ["5 × 300 tiles + 262 cut + 50 cut + 6 × 3 joints = 1830 mm"]
  })
}
