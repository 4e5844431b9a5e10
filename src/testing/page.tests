// Steps on a wall's screen.
import test_tabs { BrowserTab, css }

// Drags between two points of the wall, which are in millimeters from its bottom left corner.
pub fn drag(tab: BrowserTab, from: (Int, Int), to: (Int, Int)) {
  tab.point_at(css(".drawing"), F64(from.0), F64(-from.1))
  tab.pointer_down()
  tab.point_at(css(".drawing"), F64(to.0), F64(-to.1))
  tab.pointer_up()
}

// All that's in the open form's fields.
pub fn entries(tab: BrowserTab) -> List<Text> {
  fields = List.filled_by(tab.count(css(".panels .pair > *")), i => {
    css(".panels .pair > :nth-child({i + 1}) :is(input, select)")
  })

  fields.filter(field => tab.count(field) == 1).map(field => tab.value(field))
}

pub fn click_if_shown(tab: BrowserTab, target: Str) {
  if tab.is_visible(target) { tab.click(target) }
}

// Presses each of these that's on the screen, in a run of its own, and in one run none of them.
pub fn press_any(tab: BrowserTab, targets: [Text]) {
  shown = targets.filter(target => tab.is_visible(target))
  if shown.get(each(0..=shown.size)) is some(target) { tab.click(target) }
}

pub type Delay = late_request | late_reply | offline

// Holds up the next call of this module's exports. Going offline holds up every call.
pub fn Delay.begin(self, tab: BrowserTab, exports: Str, time: Duration) {
  match self {
    :late_request => tab.set_network(:late_request(time), only: "/_calls/{exports}/")
    :late_reply => tab.set_network(:late_reply(time), only: "/_calls/{exports}/")
    :offline => tab.set_network(:offline)
  }
}
