import test_tabs { css, open_tab, role }
import ./reading { lines }

with test_tabs

test "the page opens on an example, with its fans and its chords" {
  tab = open_tab("/")
  expect tab.texts(css(".flag")) == ["Dm7", "B♭maj7", "Gm9", "Asus", "D"]
  expect tab.count(css(".thread")) == 40 + 32 + 40
  expect lines(tab, "[data-silk=gold]", "guide")
    == [(400, 7900, 6000, 3800), (8000, 3800, 19_000, 7700)]
}

test "a new score replaces the old one, until that's undone" {
  tab = open_tab("/")
  tab.click("New score")
  tab.click("One curve")
  expect tab.texts(css(".flag")) == ["Am"] and tab.texts(role(:timer)) == ["0.0 / 15 s"]
  tab.click("New score")
  tab.click("Blank paper")
  expect tab.count(css(".thread")) == 0 and tab.is_visible("Click in this strip to pin a chord")
  tab.click("Undo")
  expect tab.count(css(".thread")) == 36
}

test "a saved score that can't be read gives way to the example" {
  tab = open_tab("/")
  tab.store(:local, "score", `{"fans": 3}`)
  tab.reload()
  expect tab.count(css(".flag")) == 5
}

test "editing goes on when the browser's storage is full" {
  tab = open_tab("/")
  tab.set_storage_full(true)
  tab.click("Add chord")
  expect tab.count(css(".flag")) == 6
}
