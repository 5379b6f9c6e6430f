// A small bar chart of a live channel's wait, with a few more and a few fewer people on it.
import ../rules/desk { Arrivals, Line }
import ../rules/queue { Queue }
import ../rules/split { People }
import ../words

const most_rungs = 5

data Rung { key people: People, queue: Queue }

pub view Ladder(line: Line, arrivals: Arrivals, people: People, on_duty: People) {
  count = min(most_rungs, on_duty + 1)
  fewest = (people - most_rungs / 2).clamp(0, on_duty + 1 - count)
  rungs = List.filled_by(count, i => Rung {
    people: fewest + i,
    queue: queue.predict(line, arrivals, fewest + i),
  })

  // The scale is never so small that a wait within the target looks long.
  longest = max(F64(line.within) * 3.0, rungs.filter_map(rung => rung.queue.wait()).max() else 0.0)

  <ol class="ladder">
    for rung in rungs {
      <li aria-current={rung.people == people} class.overloaded={rung.queue == :overloaded}>
        <span class="people">"{rung.people}"</span>
        <div
          class="bar"
          style.--part={rung.queue.wait().map(wait => wait / longest) else 0.0}
        ></div>
        <span class="wait">{words.wait(rung.queue)}</span>
      </li>
    }
  </ol>
}
