import test_tabs { css, open_tab }
import ./reading { lines }

with test_tabs

test "the page opens on an example, with its fans and its chords" {
  tab = open_tab("/")
  expect tab.texts(css(".flag")) == ["Dm7", "B♭maj7", "Gm9", "Asus", "D"]
  expect tab.count(css(".thread")) == 26 + 18 + 24
  expect lines(tab, "[data-silk=gold]", "guide")
    == [(500, 6200, 5000, 4500), (13_000, 4300, 17_000, 9100)]
}
