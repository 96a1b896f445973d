// A score's threads before any chord has tilted them, and which fan each belongs to.
import ../fan { Fan }
import ../score { Score }
import ../thread { Thread }
import ./same_threads { are_same_threads }

pub fn stretch(score: Score) -> List<Thread> {
  claim every thread in result { thread.pins.is_empty() }
  claim is_in_fan_order(result, score.fans)

  var threads = List<Thread>()
  for fan in score.fans {
    threads.append(fan.slides().map(slide => Thread(fan.silk, slide)))
  }

  threads
}

// Both the picture and the sound find a fan's threads by this.
pub fn threads_of(threads: [Thread], fan: Fan) -> List<Thread> {
  threads.filter(thread => thread.silk == fan.silk)
}

// Each fan has all of its own threads, and going through the fans meets every thread once.
pub spec fn are_the_fans_threads(threads: [Thread], fans: [Fan]) -> Bool {
  (every fan in fans { is_whole_fan(threads_of(threads, fan), fan) })
    and fans.flat_map(fan => threads_of(threads, fan)) == threads
}

spec fn is_whole_fan(threads: [Thread], fan: Fan) -> Bool {
  threads.size == fan.count and every step, thread in threads {
    thread.silk == fan.silk and fan.is_on_guides(thread.drawn, step)
  }
}

spec fn is_in_fan_order(threads: [Thread], fans: [Fan]) -> Bool {
  last = fans.last() else return threads.is_empty()
  start = threads.size - last.count
  start >= 0
    and is_whole_fan(threads[start..], last)
    and is_in_fan_order(threads[..start], fans[..fans.size - 1])
}

pub proof fn tilting_keeps_the_fans(threads: [Thread], loose: [Thread], fans: [Fan]) {
  require is_in_fan_order(loose, fans) and are_same_threads(threads, loose)
  require every i in 0..fans.size {
    every j in 0..i { fans[i].silk != fans[j].silk }
  }

  claim are_the_fans_threads(threads, fans)
  claim every thread in threads {
    any fan in fans { fan.silk == thread.silk }
  }

  last = fans.last() else return
  start = threads.size - last.count
  earlier = fans[..fans.size - 1]
  tilting_keeps_the_fans(threads[..start], loose[..start], earlier)
  prove is_whole_fan(threads[start..], last)
  prove every fan in fans {
    threads_of(threads, fan)
      == threads_of(threads[..start], fan) + threads_of(threads[start..], fan)
  }

  prove threads_of(threads, last) == threads[start..]
  prove every fan in earlier {
    threads_of(threads, fan) == threads_of(threads[..start], fan)
  }

  flat_map_same(
    earlier,
    fan => threads_of(threads, fan),
    earlier,
    fan => threads_of(threads[..start], fan),
  )
}
