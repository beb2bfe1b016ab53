import json
import test_tabs { BrowserTab, css, open_tab }
import ./register { Saved }
import ./rules/helpers { center }
import ./rules/roster { Roster }

pub fn open_with(roster: Roster, address: Str) -> BrowserTab {
  tab = open_tab("/nowhere")
  tab.store(:unsent, "register", json.encode(Saved { roster }))
  tab.visit(address)
  tab
}

// rules/helpers.tests says who's at the center.
pub fn open_center(address: Str) -> BrowserTab { open_with(center(), address) }

pub fn texts(tab: BrowserTab, selector: Str) -> List<Text> { tab.texts(css(selector)) }

pub fn last_toast(tab: BrowserTab) -> Text {
  (texts(tab, ".toast").last() else "").replace("×", "").trim()
}

pub fn choose(tab: BrowserTab, menu: Str, item: Str) {
  tab.click(menu)
  tab.click(item)
}
