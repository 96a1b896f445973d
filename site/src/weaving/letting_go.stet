// A pin that was cheap when it was gathered can become costly once another chord holds the same
// thread. So a chord lets go of a spare pin that costs more tilt than its pull.
import ../thread { Pin, Thread }
import ./notes { total_strain }
import ./same_threads { has_only_let_go, is_same_thread }
import ./spare { can_spare, has_silenced_nothing, is_spare }

// Lets go of the costly spare pins, and returns true if there were any.
pub fn let_go(edit threads: [Thread]) -> Bool {
  claim has_only_let_go(threads, old threads) and has_silenced_nothing(threads, old threads)
  claim if result {
    total_strain(threads) < total_strain(old threads)
  } else {
    identical(threads, old threads)
      and every at in 0..threads.size { keeps_nothing_costly(threads, at) }
  }

  // A note's last thread has to stay, so the costliest go first.
  order = List.filled_by(threads.size, at => at).sorted_by(at => -cost_over_pull(threads, at))
  var has_let_go = false
  for index, at in order {
    invariant has_only_let_go(threads, old threads) and has_silenced_nothing(threads, old threads)
    invariant if has_let_go {
      total_strain(threads) < total_strain(old threads)
    } else {
      identical(threads, old threads)
        and every done in order[..index] { keeps_nothing_costly(threads, done) }
    }

    threads[at] = without_costly_pins(threads, at) else continue
    has_let_go = true
  }

  has_let_go
}

fn cost_over_pull(threads: [Thread], at: Int) -> Int {
  threads[at].strain() - (without_costly_pins(threads, at) else threads[at]).strain()
}

// The thread at `at`, without whichever of its spare pins most exceed their pulls. It's none if
// they're all worth what they cost.
fn without_costly_pins(threads: [Thread], at: Int) -> Thread? {
  claim if result is some(it) {
    has_lost_costly_pins(threads, at, it)
  } else {
    keeps_nothing_costly(threads, at)
  }

  thread = threads[at]
  var best: Thread? = none
  choices = [thread.pins.get(0), thread.pins.get(1), none]
  for index, kept in choices {
    invariant if best is some(it) {
      has_lost_costly_pins(threads, at, it)
    } else {
      every tried in 0..index { cannot_gain_by_letting_go(threads, at, choices[tried]) }
    }

    freed = thread.with_pins_let_go(kept) else continue
    if freed.strain() < (best else thread).strain() and can_spare(threads, at, kept) {
      best = freed
    }
  }

  prove if best is none {
    cannot_gain_by_letting_go(threads, at, choices[0])
      and cannot_gain_by_letting_go(threads, at, choices[1])
      and cannot_gain_by_letting_go(threads, at, none)
  }

  best
}

// No spare pin costs more than its pull, and no two on one thread cost more than both pulls.
pub spec fn keeps_nothing_costly(threads: [Thread], at: Int) -> Bool {
  (thread, pins) = (threads[at], threads[at].pins)
  (every pin in pins {
    if is_spare(threads, at, pin) { is_worth_its_cost(thread, pin) }
  })
    and if pins.size == 2 and is_spare(threads, at, pins[0]) and is_spare(threads, at, pins[1]) {
      thread.tilt() <= pins[0].marker.pull.cents + pins[1].marker.pull.cents
    }
}

// A pin costs the tilt that its thread would lose without it, keeping any other pin on its note.
spec fn is_worth_its_cost(thread: Thread, pin: Pin) -> Bool {
  if thread.pins.size == 1 { return thread.tilt() <= pin.marker.pull.cents }
  every other in thread.pins {
    if other != pin and thread.with_pins_replaced(other, none) is some(freed) {
      thread.tilt() - freed.tilt() <= pin.marker.pull.cents
    }
  }
}

spec fn cannot_gain_by_letting_go(threads: [Thread], at: Int, kept: Pin?) -> Bool {
  freed = threads[at].with_pins_let_go(kept) else return true
  freed.strain() >= threads[at].strain() or not can_spare(threads, at, kept)
}

// It's the same thread, which has lost only spare pins and has less strain.
spec fn has_lost_costly_pins(threads: [Thread], at: Int, freed: Thread) -> Bool {
  is_same_thread(freed, threads[at])
    and freed.strain() < threads[at].strain()
    and (every pin in freed.pins { threads[at].pins.has(pin) })
    and (every pin in threads[at].pins { freed.pins.has(pin) or is_spare(threads, at, pin) })
}
