import test_tabs { css }
import ./opening { open_with }
import ./reading { threads }
import ./samples { level_fan, score_of }
import ./score { Score }

with test_tabs

const one_fan = score_of([level_fan(5000, 15_000, 5000, 7000, 2)], [])

test "a fan has as many threads as are asked for" {
  tab = open_with(one_fan)
  tab.click("Gold")
  tab.type("Threads", "5")
  expect threads(tab) == [5000, 5500, 6000, 6500, 7000].map(it => (5000, it, 15_000, it))
  expect tab.texts(css("output")) == ["5"]
  tab.click("Undo")
  expect threads(tab).size == 2 and tab.value("Threads") == "2"
}

test "a twist crosses the threads, and a section is remembered" {
  tab = open_with(one_fan)
  tab.click("Gold")
  tab.click("Twist")
  tab.click("Choir")
  tab.reload()
  tab.click("Gold")
  expect threads(tab) == [(5000, 5000, 15_000, 7000), (5000, 7000, 15_000, 5000)]
  expect tab.texts(css(".selected [aria-pressed=true]")) == ["Choir"]
}

test "fans are added and removed by buttons, up to eight" {
  tab = open_with(Score())
  for _ in 0..9 { tab.click("Add fan") }
  expect tab.count(css(".thread")) == 8 * 24 and tab.is_visible("Pearl fan")
  expect tab.has_text(css(".toast"), "A score holds eight fans.")
  tab.click("Teal")
  tab.click("Remove fan")
  expect tab.texts(css(".fans button"))
    == ["Gold", "Coral", "Violet", "Sky", "Rose", "Moss", "Pearl"]
  expect threads(tab, silk: "teal").is_empty() and tab.is_visible("Every line is a player")
}

test "undoing a new fan closes its controls" {
  tab = open_with(Score())
  tab.click("Add fan")
  expect tab.is_visible("Twist")
  tab.click("Undo")
  expect not tab.is_visible("Twist") and tab.count(css(".grip")) == 0
}
