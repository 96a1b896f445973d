import test_tabs { css, open_tab }
import ./reading { lines }

with test_tabs

test "the page opens on an example, with its fans and its chords" {
  tab = open_tab("/")
  expect tab.texts(css(".flag")) == ["Dm7", "B♭maj7", "Gm9", "Asus", "D"]
  expect tab.count(css(".thread")) == 40 + 32 + 40
  expect lines(tab, "[data-silk=gold]", "guide")
    == [(400, 7900, 6000, 3800), (8000, 3800, 19_000, 7700)]
}
