import test_tabs { css, open_tab }
import ../browsing { enroll, texts }

with test_tabs

test "a first visit can try the example, and then clear it away" {
  tab = open_tab("/")
  tab.click("Explore an example")
  tab.visit("/studies")
  expect texts(tab, ".study-card h2") == ["Evening light", "Background noise", "Room warmth"]
  tab.click("Start my own register")
  tab.click("Cancel")
  expect tab.count(css(".study-card")) == 3
  tab.click("Start my own register")
  tab.click("Clear the example")
  expect tab.is_visible("Explore an example") and not tab.is_visible("Start my own register")
}

test "a first visit can go straight to a study of its own" {
  tab = open_tab("/")
  tab.click("Create your first study")
  tab.type("Title", "Naps")
  tab.paste("Conditions", "Nap\nNo nap")
  tab.click("Create study")
  expect texts(tab, "h1") == ["Naps"] and not tab.is_visible("Start my own register")
}

test "the README's example runs as it's shown" {
  tab = open_tab("/")
  tab.click("Create your first study")
  tab.type("Title", "Light")
  for name in ["Dark", "Dim"] {
    tab.type("Conditions", name)
    tab.press("enter")
  }

  tab.type("Rest gap", "2")
  tab.click("Create study")
  expect texts(tab, ".order .sequence") == ["A B", "B A"]
  enroll(tab, "V-1", "Add and enroll")
  tab.click(css(".seat-code", text: "V-1"))
  tab.click(css(".next-night button", text: "Book Mon, Mar 1"))
  tab.click(css("button", text: "Completed"))
  expect texts(tab, ".enrollment hgroup p")[0].ends_with(", fixed · 2 nights of rest")
  expect texts(tab, ".next-night button") == ["Book Thu, Mar 4"]
}
