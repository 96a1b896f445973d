import json
import test_tabs { BrowserTab, css, open_tab, role }
import ./link
import ./samples { level_fan, mixed, progression, score_of, with_tutti }

with test_tabs

const mine = score_of([level_fan(0, 9000, 5000, 6000, 2)], [(4000, :e, :minor)])

test "one's own score can be had back after a look at an example and a reload" {
  tab = open_tab("/")
  tab.store(:local, "score", json.encode(mine))
  tab.click("Examples")
  tab.click("Vaults")
  tab.reload()
  tab.click("Examples")
  tab.click("Your score of 1 fan and 1 chord")
  expect tab.texts(css(".flag")) == ["Em"]
}

test "a shelved score keeps its written notes, its left-out fans and its Tutti" {
  score = with_tutti(mixed(1), [0])
  expect score.markers.any(it => it.written is not none and not it.left_out.is_empty())
  tab = open_tab("/")
  tab.store(:local, "score", json.encode(score))
  tab.click("Blank paper")
  tab.reload()
  tab.click("Examples")
  tab.click(css("[role=menuitem]:last-child"))
  expect tab.stored(:local, "score") == json.encode(score)
}

type Replacement = blank_paper | example | shared_score
type Sequel = nothing | edit_in_another_tab | another_replacement

fn replace_score(tab: BrowserTab, how: Replacement) {
  match how {
    :blank_paper => tab.click("Blank paper")
    :example => {
      tab.click("Examples")
      tab.click("Vaults")
    }
    :shared_score => {
      tab.visit("/#{link.to_code(progression(2, 5000, 5000))}")
      tab.click("Keep it")
    }
  }
}

test "however one's own score is replaced, it can be had back when Undo has lost it" {
  tab = open_tab("/")
  tab.store(:local, "score", json.encode(mine))
  replace_score(tab, each(Replacement.all))
  match each(Sequel.all) {
    :nothing => {}
    :edit_in_another_tab => open_tab("/").click("Add fan")
    :another_replacement => {
      tab.click("Off")
      replace_score(tab, each(Replacement.all))
    }
  }

  tab.reload()
  tab.click("Examples")
  tab.click("Your score of 1 fan and 1 chord")
  expect tab.stored(:local, "score") == json.encode(mine)
}

test "blank paper and the examples aren't shelved" {
  tab = open_tab("/")
  for how in [Replacement.blank_paper, :example, :blank_paper] { replace_score(tab, how) }
  tab.click("Examples")
  expect tab.texts(role(:menuitem))
    == ["Daybreak", "One curve", "After Xenakis", "Vaults", "Lament"]
}

test "the shelf has the ten newest scores, each once" {
  var shelf = Shelf {}
  for chords in [1, 2, 3, 4, 5, 6, 7, 8, 9, 10, 5, 11] { shelf.put(progression(chords, 0, 1000)) }
  expect shelf.scores.map(score => score.markers.size) == [11, 5, 10, 9, 8, 7, 6, 4, 3, 2]
}
