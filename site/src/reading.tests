// Helpers for the page tests, which point at the paper and read back what's drawn.
import test_tabs { BrowserTab, css }

pub fn point_at(tab: BrowserTab, time: Int, pitch: Int) {
  tab.point_at(css(".paper"), F64(time) / 25.0, F64(9600 - pitch) / 10.0)
}

pub fn drag(tab: BrowserTab, line: Drawn) {
  point_at(tab, line.0, line.1)
  tab.pointer_down()
  point_at(tab, line.2, line.3)
  tab.pointer_up()
}

pub fn click_at(tab: BrowserTab, time: Int, pitch: Int) { drag(tab, (time, pitch, time, pitch)) }

pub fn select(tab: BrowserTab, symbol: Str) { tab.click(css(".flag", text: symbol)) }
pub fn choose(tab: BrowserTab, label: Str) { tab.click(css(".choices button", text: label)) }
pub fn notes(tab: BrowserTab) -> Text { tab.texts(css(".notes li")).join(", ") }
pub fn names(tab: BrowserTab) -> Text { tab.texts(css(".pin-name")).join(" ") }
pub fn summary(tab: BrowserTab) -> Text { tab.texts(css(".summary"))[0] }

pub fn threads(tab: BrowserTab, silk: Str = "gold") -> List<Drawn> {
  lines(tab, "[data-silk={silk}]", "thread")
}

// A drawn line, as the time and the pitch of each end.
pub type Drawn = (Int, Int, Int, Int)

// Reads the lines of one class in a group, as in `lines(tab, ".fan", "thread")`.
pub fn lines(tab: BrowserTab, group: Str, class: Str) -> List<Drawn> {
  List.filled_by(tab.count(css("{group} .{class}")), at => {
    target = css("{group} :nth-child({at + 1} of .{class})")
    (
      number(tab, target, "x1"),
      -number(tab, target, "y1"),
      number(tab, target, "x2"),
      -number(tab, target, "y2"),
    )
  })
}

fn number(tab: BrowserTab, target: Str, attribute: Str) -> Int {
  tab.attribute(target, attribute)?.to_int() else panic("{attribute} isn't a whole number")
}
