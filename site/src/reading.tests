// Helpers for the page tests, which open a score and read back what's drawn.
import test_tabs { BrowserTab, css }

// A drawn line, as the time and the pitch of each end.
pub type Drawn = (Int, Int, Int, Int)

// Reads the lines of one class in a group, as in `lines(tab, ".fan", "thread")`.
pub fn lines(tab: BrowserTab, group: Str, class: Str) -> List<Drawn> {
  List.filled_by(tab.count(css("{group} .{class}")), at => {
    target = css("{group} :nth-child({at + 1} of .{class})")
    (
      number(tab, target, "x1"),
      -number(tab, target, "y1"),
      number(tab, target, "x2"),
      -number(tab, target, "y2"),
    )
  })
}

fn number(tab: BrowserTab, target: Str, attribute: Str) -> Int {
  tab.attribute(target, attribute)?.to_int() else panic("{attribute} isn't a whole number")
}
