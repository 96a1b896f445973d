// The edits that buttons and keys make.
import ./fan { Fan, Guide }
import ./paper { Point }
import ./pointer
import ./studio

// Adds a ready-made fan, for someone who can't or won't drag. Each silk has its own place.
pub fn add_fan() {
  silk = studio.kept.free_silk() else return pointer.say_full()
  (time, pitch) = (1000 + Int(silk) * 1700, 4000 + Int(silk) % 3 * 700)
  fan = Fan {
    silk,
    first: Guide { from: Point.nearest(time, pitch + 3600), to: Point.nearest(time + 7000, pitch) },
    second: Guide {
      from: Point.nearest(time + 9000, pitch),
      to: Point.nearest(time + 16_000, pitch + 3600),
    },
    count: pointer.first_count,
  }

  pointer.cancel()
  studio.change(it => it.put_fan(fan))
  studio.select(:fan(silk))
}

pub fn change_fan(make_change: fn(edit Fan), run: Str? = none) {
  var fan = studio.kept.fan(studio.selected_fan?.silk else return) else return
  make_change(edit fan)
  studio.change(it => it.put_fan(fan), run: run)
}

pub fn remove_selected() {
  pointer.cancel()
  match studio.selection {
    :fan(silk) => studio.change(it => it.remove_fan(silk))
    :marker(id) => studio.change(it => it.remove_marker(id))
    :nothing => {}
  }

  studio.select(:nothing)
}
