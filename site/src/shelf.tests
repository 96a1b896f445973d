import json
import test_tabs { BrowserTab, css, open_tab, role }
import ./fan { Fan }
import ./opening { choose_example, laptop, open_with, visit_link_to }
import ./samples { level_fan, mixed, progression, score_of, ten_scores, unison, with_tutti }

with test_tabs

const mine = score_of([level_fan(0, 9000, 5000, 6000, 2)], [(4000, :e, :minor)])

test "one's own score can be had back after a look at an example and a reload" {
  tab = open_with(mine, screen: laptop)
  tab.click("Examples")
  tab.click("Vaults")
  tab.reload()
  tab.click("Examples")
  tab.click("Your score of 1 fan and 1 chord")
  expect tab.texts(css(".flag")) == ["Em"]
}

test "a shelved score keeps its written notes, its left-out fans and its Tutti" {
  score = with_tutti(mixed(1), [0])
  expect score.markers.any(it => it.written is not none and not it.left_out.is_empty())
  tab = open_with(score, screen: laptop)
  tab.click("Blank paper")
  tab.reload()
  tab.click("Examples")
  tab.click(css("[role=menuitem]:last-child"))
  expect tab.stored(:local, "score") == json.encode(score)
}

type Replacement = blank_paper | example | shared_score
type Sequel = nothing | edit_in_another_tab | another_replacement

fn replace_score(tab: BrowserTab, how: Replacement) {
  match how {
    :blank_paper => tab.click("Blank paper")
    :example => choose_example(tab, "Vaults")
    :shared_score => {
      visit_link_to(tab, progression(2, 5000, 5000))
      tab.click("Keep it")
    }
  }
}

test "however one's own score is replaced, it can be had back when Undo has lost it" {
  tab = open_with(mine, screen: laptop)
  replace_score(tab, each(Replacement.all))
  match each(Sequel.all) {
    :nothing => {}
    :edit_in_another_tab => open_tab("/").click("Add fan")
    :another_replacement => {
      tab.click("Off")
      replace_score(tab, each(Replacement.all))
    }
  }

  tab.reload()
  tab.click("Examples")
  tab.click("Your score of 1 fan and 1 chord")
  expect tab.stored(:local, "score") == json.encode(mine)
}

test "blank paper and the examples aren't shelved" {
  tab = open_tab("/")
  for how in [Replacement.blank_paper, :example, :blank_paper] { replace_score(tab, how) }
  tab.click("Examples")
  expect tab.texts(role(:menuitem))
    == ["Daybreak", "One curve", "After Xenakis", "Vaults", "Lament"]
}

test "the shelf has the ten newest scores, each once" {
  var shelf = Shelf {}
  for chords in [1, 2, 3, 4, 5, 6, 7, 8, 9, 10, 5, 11] { shelf.put(progression(chords, 0, 1000)) }
  expect shelf.scores.map(score => score.markers.size) == [11, 5, 10, 9, 8, 7, 6, 4, 3, 2]
}

// Only other people's scores have a choir.
const theirs = score_of(
  [Fan { ..unison(7000, 3), section: :choir }, Fan { ..unison(8000, 3), section: :choir }],
  [],
)

test "with a link open, an example replaces one's own score, and Back finds the shared one" {
  ten = json.encode(Shelf { scores: ten_scores() })
  tab = open_with(Example.daybreak.score(), screen: laptop, shelved: ten_scores())
  visit_link_to(tab, theirs)
  tab.click("Add chord")
  choose_example(tab, "Lament")
  expect tab.stored(:local, "shelf") == ten and not tab.is_visible("Keep it")
  expect tab.stored(:local, "score") == json.encode(Example.lament.score())

  tab.click("Undo")
  expect tab.texts(css(".flag")) == ["Dm7", "B♭maj7", "Gm9", "Asus", "D"]
  tab.back()
  expect tab.is_visible("Keep it") and tab.count(css(".fan")) == 2 and tab.count(css(".flag")) == 1
}

test "what's composed after Blank paper with a link open is one's own score" {
  own = score_of([unison(6000, 22)], [])
  tab = open_with(own, screen: laptop)
  visit_link_to(tab, theirs)
  for button in ["Blank paper", "Add fan", "Add chord"] { tab.click(button) }
  tab.visit("/")
  tab.reload()
  expect tab.count(css(".thread")) == 24 and tab.count(css(".flag")) == 1
  expect tab.stored(:local, "shelf") == json.encode(Shelf { scores: [own] })
}

type Step = open_link | add_fan | blank_paper | example | oldest_shelved | undo | back | reload
type Steps = List<Step> where it.size <= 8

fn saved(tab: BrowserTab) -> (Text, Text) {
  (tab.stored(:local, "score") else "", tab.stored(:local, "shelf") else "")
}

test "unless a shared score is kept it's never saved, and what's started from it always is" (
  steps: Steps,
) {
  set_time_limit(120s)
  tab = open_with(mine, screen: laptop, shelved: ten_scores())
  for step in [Step.open_link].list() + steps {
    (before, was_visiting) = (saved(tab), tab.is_visible("Keep it"))
    match step {
      :open_link => visit_link_to(tab, theirs)
      :add_fan => tab.click("Add fan")
      :blank_paper => tab.click("Blank paper")
      :example => choose_example(tab, "Lament")
      :oldest_shelved => choose_example(tab, css("[role=menuitem]:last-child"))
      :undo => tab.press("ctrl+z")
      :back => if tab.address() != "/" { tab.back() }
      :reload => tab.reload()
    }

    (own, shelved) = saved(tab)
    expect not own.contains("choir") and not shelved.contains("choir")
    if step is :blank_paper | :example | :oldest_shelved {
      expect not tab.is_visible("Keep it")
    } else if was_visiting {
      expect saved(tab) == before
    }

    if not tab.is_visible("Keep it") {
      expect tab.count(css(".fan")) == json.decode<Score>(own).fans.size
    }
  }
}

const fan_of_22 = score_of([unison(6000, 22)], [])
const fan_of_5 = score_of([unison(6000, 5)], [])

fn has_link(tab: BrowserTab) -> Bool { not (tab.address().cut('#').1 else "").is_empty() }

test "with a link open, a score from Examples replaces one's own, which is shelved before it" {
  tab = open_with(fan_of_22, screen: laptop, shelved: [fan_of_5])
  visit_link_to(tab, theirs)
  expect tab.is_visible("Keep it") and has_link(tab)

  choose_example(tab, "Your score of 1 fan and 0 chords")
  expect not tab.is_visible("Keep it") and not has_link(tab)
  expect saved(tab) == (json.encode(fan_of_5), json.encode(Shelf { scores: [fan_of_22, fan_of_5] }))
  expect tab.count(css(".thread")) == 5
  tab.click("Undo")
  expect tab.count(css(".thread")) == 22
}

test "a shared score is kept with its edits, and Back doesn't return to its link" {
  tab = open_with(fan_of_22, screen: laptop)
  visit_link_to(tab, theirs)
  for button in ["Add chord", "Keep it"] { tab.click(button) }
  expect not has_link(tab)
  tab.back()
  expect not tab.is_visible("Keep it")

  tab.reload()
  expect tab.count(css(".fan")) == 2 and tab.count(css(".flag")) == 1
  expect tab.stored(:local, "shelf") == json.encode(Shelf { scores: [fan_of_22] })
}
