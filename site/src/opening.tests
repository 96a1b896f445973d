// Helpers for the page tests, which open a score in each of the ways that a person can.
import json
import test_tabs { BrowserTab, css, open_blank_tab, open_tab }
import ./link
import ./score { Score }
import ./shelf { Shelf }

pub data Screen { width: Int, height: Int, is_touch: Bool = true }

pub const phone = Screen { width: 360, height: 700 }
pub const laptop = Screen { width: 1280, height: 800, is_touch: false }

// Opens the page with a score saved as one's own, and with any others kept under Examples.
//
// With no screen, the window is sized so that a pixel of the paper is 25 ticks by 10 cents, which
// `reading.point_at` counts on. Measuring that takes Chromium, so a test that runs many times is
// quicker on a `laptop`.
pub fn open_with(score: Score, screen: Screen? = none, shelved: [Score] = []) -> BrowserTab {
  tab = blank_tab(screen else laptop)
  store_score(tab, score)
  if not shelved.is_empty() {
    tab.store(:local, "shelf", json.encode(Shelf { scores: shelved.list() }))
  }

  tab.visit("/")
  if screen is none {
    paper = tab.bounding_box(css(".paper"))
    tab.resize(
      laptop.width + 1200 - paper.width.round().to_int_clamped(),
      laptop.height + 600 - paper.height.round().to_int_clamped(),
    )
  }

  tab
}

// Opens the page at a link to a score.
pub fn open_link_to(score: Score, screen: Screen = laptop) -> BrowserTab {
  tab = blank_tab(screen)
  visit_link_to(tab, score)
  tab
}

fn blank_tab(screen: Screen) -> BrowserTab {
  tab = open_blank_tab()
  if screen.is_touch { tab.add_touch_screen() }
  tab.resize(screen.width, screen.height)
  tab
}

// A page that's open takes this for another tab's change.
pub fn store_score(tab: BrowserTab, score: Score) { tab.store(:local, "score", json.encode(score)) }

pub fn visit_link_to(tab: BrowserTab, score: Score) { tab.visit("/#{link.to_code(score)}") }

// It holds the whole of the score that's open.
pub fn copied_link(tab: BrowserTab) -> Text {
  tab.click("Copy link")
  tab.copied() else panic("nothing was copied")
}

// Copies a link to the score that's open, and opens that in a friend's browser.
pub fn open_copied_link(tab: BrowserTab) -> BrowserTab {
  address = copied_link(tab)
  open_tab("/#{address.cut('#').1 else ""}", browser: "friend")
}

pub fn choose_example(tab: BrowserTab, label: Str) {
  tab.click("Examples")
  tab.click(label)
}
