import test_tabs { css, role, wait }
import ./opening { open_with }
import ./samples { level_fan, score_of }

with test_tabs

const cross = score_of([level_fan(0, 4000, 5000, 7000, 2).twisted()], [])

test "a bell is marked at a crossing, and flashes as the playhead passes" {
  tab = open_with(cross)
  expect tab.attribute(css(".bells"), "d") == "M2000 -6000h0"
  tab.click("Play")
  wait(1900ms)
  expect tab.count(css(".flash")) == 0
  wait(200ms)
  expect tab.attribute(css(".flash"), "d") == "M2000 -6000h0"
  tab.click("Off")
  expect tab.attribute(css(".bells"), "d") == "" and tab.count(css(".flash")) == 0
}

test "a longer score plays more slowly, and its ruler says so" {
  tab = open_with(cross)
  tab.click(role(:button, "120 s"))
  expect tab.texts(css(".mark")) == ["0 s", "24 s", "48 s", "72 s", "96 s", "120 s"]
  tab.click("Play")
  wait(2s)
  tab.click("Pause")
  tab.click(role(:button, "15 s"))
  expect tab.attribute(css(".playhead"), "x1")?.to_float()?.is_near(500.0, 10.0) == true
}

test "whether chords ring on is kept with the score" {
  tab = open_with(cross)
  expect tab.is_checked("Let chords ring on")
  tab.click("Let chords ring on")
  tab.reload()
  expect not tab.is_checked("Let chords ring on")
}
