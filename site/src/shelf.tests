import json
import test_tabs { css, open_tab }
import ./samples { level_fan, score_of }

with test_tabs

const mine = score_of([level_fan(0, 9000, 5000, 6000, 2)], [(4000, :e, :minor)])

test "one's own score can be had back after a look at an example and a reload" {
  tab = open_tab("/")
  tab.store(:local, "score", json.encode(mine))
  tab.click("Examples")
  tab.click("Vaults")
  tab.reload()
  tab.click("Examples")
  tab.click("Your score of 1 fan and 1 chord")
  expect tab.texts(css(".flag")) == ["Em"]
}
