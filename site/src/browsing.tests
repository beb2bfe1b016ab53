import json
import test_tabs { BrowserTab, css, open_blank_tab }
import ./register { Saved }
import ./rules/helpers { center }
import ./rules/roster { Roster }

pub fn open_with(roster: Roster, address: Str, zone: Str = "UTC") -> BrowserTab {
  tab = open_blank_tab()
  tab.set_time_zone(zone)
  tab.visit("/nowhere")
  tab.store(:unsent, "register", json.encode(Saved { roster }))
  tab.visit(address)
  tab
}

// rules/helpers.tests says who's at the center.
pub fn open_center(address: Str) -> BrowserTab { open_with(center(), address) }

pub fn texts(tab: BrowserTab, selector: Str) -> List<Text> { tab.texts(css(selector)) }

// The newest toast is drawn first.
pub fn last_toast(tab: BrowserTab) -> Text {
  (texts(tab, ".toast").first() else "").replace("×", "").trim()
}

pub fn choose(tab: BrowserTab, menu: Str, item: Str) {
  tab.click(menu)
  tab.click(item)
}
