import test_tabs { BrowserTab, css, open_tab, wait }
import ./chord { Quality, Root }
import ./link
import ./opening { copied_link, open_copied_link, open_link_to, open_with, visit_link_to }
import ./paper { Time }
import ./reading { drag, point_at, threads }
import ./samples { level_fan, progression, score_of, with_written }

with test_tabs

const mine = score_of([level_fan(0, 9000, 5000, 6000, 2)], [(4000, :e, :minor)])
const theirs = score_of([level_fan(0, 9000, 7000, 8000, 3)], [(4000, :a, :major)])

test "a copied link opens the same score in another browser" {
  tab = open_with(mine)
  friend = open_copied_link(tab)
  expect threads(friend) == threads(tab) and friend.texts(css(".flag")) == ["Em"]
}

test "playing with a shared score leaves one's own as it was" {
  tab = open_with(mine)
  visit_link_to(tab, theirs)
  tab.click("Add chord")
  expect tab.count(css(".flag")) == 2
  tab.click("Back to mine")
  expect tab.texts(css(".flag")) == ["Em"] and tab.is_disabled("Undo")
  tab.reload()
  expect tab.texts(css(".flag")) == ["Em"] and not tab.is_visible("Keep it")
}

test "a shared score can be kept, and that can be undone" {
  tab = open_with(mine)
  visit_link_to(tab, theirs)
  tab.click("Keep it")
  expect open_tab("/").texts(css(".flag")) == ["A"] and not tab.is_visible("Keep it")
  tab.click("Undo")
  expect tab.texts(css(".flag")) == ["Em"]
}

test "a damaged link says so" {
  tab = open_with(mine)
  tab.visit("/#{link.to_code(theirs).first_bytes(90)}")
  expect tab.has_text(css(".toast"), "That link is damaged") and tab.texts(css(".flag")) == ["Em"]
}

test "the sound is saved as one file, however often the button is pressed" {
  var score = mine
  score.length = :brisk
  tab = open_with(score)
  tab.double_click("Save sound")
  wait(1s)
  expect tab.downloads().map(file => (file.name, file.body.size))
    == [("threads.wav", 44 + 19 * 44_100 * 4)]
}

test "the saved sound follows a Tutti" {
  set_time_limit(120s)
  chords: List<(Time, Root, Quality)> = [(0, :c, :fifths), (1500, :c, :fifths), (3000, :g, :fifths)]
  var score = score_of([level_fan(0, 3000, 6000, 6700, 6)], chords)
  score.length = :brisk
  tab = open_with(score)
  tab.click("G5")
  for pull in ["Full", "Tutti"] {
    tab.click(pull)
    tab.click("Save sound")
    wait(1s)
  }

  expect Set.of(tab.downloads().map(file => file.body)).size == 2
}

test "the saved sound follows a written note, and a fan that's left out" {
  set_time_limit(120s)

  // The second fan is out of reach, so leaving it out only stops it from drawing back.
  fans = [level_fan(0, 2000, 6000, 6000, 2), level_fan(0, 2000, 8400, 8400, 2)]
  var score = with_written(score_of(fans, []), 1000, [6000])
  score.length = :brisk
  tab = open_with(score)
  for target in [css(".flag"), "Teal plays it", "Raise C4"] {
    tab.click(target)
    tab.click("Save sound")
    wait(1s)
  }

  expect Set.of(tab.downloads().map(file => file.body)).size == 3
}

test "Volume doesn't change the saved sound, and isn't remembered" {
  set_time_limit(120s)
  tab = open_with(score_of([level_fan(0, 30_000, 6000, 6700, 4)], []))
  for volume in ["80", "0"] {
    tab.type("Volume", volume)
    expect tab.value("Volume") == volume
    tab.click("Save sound")
    wait(1s)
  }

  [loud, muted] = tab.downloads() else panic("there should be two files")
  expect loud.body == muted.body and muted.body[44..].any(byte => byte != 0)
  tab.reload()
  expect tab.value("Volume") == "80"
}

test "blank paper has no sound to save" {
  expect open_with(score_of([], [])).is_disabled("Save sound")
}

test "the saved sound has the bells if they're on" {
  var score = score_of([level_fan(0, 2000, 5000, 7000, 2).twisted()], [])
  score.length = :brisk
  tab = open_with(score)
  for setting in ["Few", "Off"] {
    tab.click(setting)
    tab.click("Save sound")
    wait(1s)
  }

  // The threads cross after half a second.
  [rung, plain] = tab.downloads() else panic("there should be two files")
  (before, after) = (44 + 4 * 21_000, 44 + 4 * 23_000)
  expect rung.body[..before] == plain.body[..before] and rung.body[..after] != plain.body[..after]
}

test "work on a shared score is still there after a reload" {
  tab = open_with(mine)
  visit_link_to(tab, theirs)
  tab.click("Add fan")
  tab.reload()
  expect tab.count(css(".fan")) == 2 and tab.is_visible("Keep it")
}

type Edit = add_fan | many_bells | remove_fan | undo | redo
type Trip = reload | back_and_forward | another_link | back_to_mine | blank_paper

fn make(tab: BrowserTab, change: Edit) {
  match change {
    :add_fan => tab.press("f")
    :many_bells => tab.click("Many")
    :remove_fan => {
      tab.click(css(".fans button:first-child"))
      tab.click("Remove fan")
    }
    :undo => tab.press("ctrl+z")
    :redo => tab.press("ctrl+y")
  }
}

fn leave_and_return(tab: BrowserTab, trip: Trip) {
  match trip {
    :reload => tab.reload()
    :back_and_forward => {
      tab.back()
      tab.forward()
    }
    :another_link => {
      visit_link_to(tab, progression(2, 5000, 5000))
      tab.back()
    }
    :back_to_mine => {
      tab.click("Back to mine")
      tab.back()
    }
    :blank_paper => {
      tab.click("Blank paper")
      tab.press("ctrl+z")
      tab.back()
    }
  }
}

test "however a shared score is changed and left, it's the same on coming back" {
  set_time_limit(120s)
  tab = open_tab("/")
  own = copied_link(tab)
  visit_link_to(tab, theirs)
  for change in [:add_fan, :add_fan, :undo, each(Edit.all)] { make(tab, change) }
  shared = copied_link(tab)
  leave_and_return(tab, each(Trip.all))
  expect copied_link(tab) == shared and copied_link(open_tab("/")) == own
}

test "Undo still brings back one's own score after a look at a link" {
  tab = open_with(mine)
  tab.click("Blank paper")
  visit_link_to(tab, theirs)
  tab.click("Back to mine")
  tab.press("ctrl+z")
  expect tab.texts(css(".flag")) == ["Em"]
}

test "Undo still brings back a shared score after one's own is changed in another tab" {
  tab = open_link_to(theirs)
  make(tab, :remove_fan)
  other = open_tab("/")
  for button in ["Add fan", "Blank paper"] { other.click(button) }
  expect tab.count(css(".fan")) == 0
  tab.press("ctrl+z")
  expect tab.count(css(".fan")) == 1 and tab.texts(css(".flag")) == ["A"]
}

// Each score that Undo goes back through, from the oldest that it reaches to the newest for Redo.
fn whole_history(tab: BrowserTab) -> List<Text> {
  while tab.is_enabled("Undo") { tab.press("ctrl+z") }
  var links: List<Text> = [copied_link(tab)]
  while tab.is_enabled("Redo") {
    tab.press("ctrl+y")
    links.push(copied_link(tab))
  }

  links
}

test "each score has its own history, whatever is done to the other" {
  set_time_limit(120s)
  is_shared = each(false, true)
  tab = if is_shared { open_link_to(theirs) } else { open_tab("/") }
  for change in [Edit.add_fan, :remove_fan] { make(tab, change) }
  before = whole_history(tab)

  if not is_shared { visit_link_to(tab, theirs) }
  other = if is_shared { open_tab("/") } else { tab }
  for change in [:add_fan, each(Edit.all)] { make(other, change) }
  if not is_shared { tab.back() }
  expect before.size == 3 and whole_history(tab) == before
}

test "Undo can't erase what another tab did during a look at a link" {
  tab = open_tab("/")
  tab.click("Blank paper")
  visit_link_to(tab, theirs)
  open_tab("/").click("Add fan")
  tab.click("Back to mine")
  expect tab.count(css(".fan")) == 1 and tab.is_disabled("Undo")
}

fn is_waiting(tab: BrowserTab) -> Bool { tab.has_text(css(".prompt"), "Now drag a second line.") }

test "a half-drawn fan doesn't follow into a shared score, or back to one's own" {
  tab = open_with(mine)
  drag(tab, (12_000, 4000, 14_000, 6000))
  visit_link_to(tab, theirs)
  drag(tab, (20_000, 4000, 22_000, 6000))
  expect tab.count(css(".fan")) == 1 and is_waiting(tab)

  tab.click("Back to mine")
  drag(tab, (24_000, 4000, 26_000, 6000))
  expect tab.count(css(".fan")) == 1 and is_waiting(tab)
}

type Way = another_link | damaged_link | back | forward | blank_paper | example

test "however another score is opened, nothing that was half drawn comes along" {
  set_time_limit(120s)
  tab = open_with(mine)
  for score in [theirs, progression(2, 5000, 5000)] { visit_link_to(tab, score) }
  tab.back()

  // One guide is waiting, and the second is still being dragged.
  drag(tab, (12_000, 4000, 14_000, 6000))
  point_at(tab, 20_000, 4000)
  tab.pointer_down()
  point_at(tab, 22_000, 6000)
  match each(Way.all) {
    :another_link => visit_link_to(tab, mine)
    :damaged_link => tab.visit("/#damaged")
    :back => tab.back()
    :forward => tab.forward()
    :blank_paper => tab.press_in("Blank paper", "enter")
    :example => {
      tab.press_in("Examples", "enter")
      tab.press_in("One curve", "enter")
    }
  }

  tab.pointer_up()
  fans = tab.count(css(".fan"))
  expect fans <= 1 and tab.count(css(".guide")) == 2 * fans and not is_waiting(tab)
}

test "a guide goes on waiting while the same score is edited or kept" {
  tab = open_with(mine)
  visit_link_to(tab, theirs)
  drag(tab, (12_000, 4000, 14_000, 6000))
  for button in ["Many", "Keep it"] {
    tab.click(button)
    expect is_waiting(tab)
  }
}
