// What an hour is like for the customers of a live channel.
//
// Phones and chat share one model. Customers arrive at random and wait their turn for a free place,
// and each person has `at_once` places. With one place each, as on the phones, that is exactly
// Erlang C. With more, conversations are spread evenly, and slow down as people take on more.
import ./desk { Arrivals, Line, seconds_an_hour }
import ./share { Share, whole }
import ./split { People, max_crew }

// The times are averages, in seconds.
pub data Service { wait: F64, conversation: F64, on_time: Share }

// An overloaded queue grows for as long as the hour lasts, so it has no wait to give.
pub type Queue = quiet | flowing(Service) | overloaded

// The work is every conversation at its slowest, and the capacity is every place for an hour. Both
// are in hundredths of a second. Even work that exactly fills the hour has no finite mean wait.
pub spec fn is_overloaded(line: Line, arrivals: Arrivals, people: Int) -> Bool {
  work = arrivals * line.handling * (100 + line.slowdown * (line.at_once - 1))
  capacity = people * line.at_once * 3600 * 100
  arrivals > 0 and work >= capacity
}

pub fn predict(line: Line, arrivals: Arrivals, people: People) -> Queue {
  claim (result is :quiet) == (arrivals == 0)
  claim (result is :overloaded) == is_overloaded(line, arrivals, people)

  // A customer is never promised a wait when there's nobody to answer.
  claim if people == 0 { result is not :flowing(_) }

  if arrivals == 0 { return :quiet }
  spare = people * effort_of_one_person(line) - effort(line, arrivals)
  if spare <= 0 { return :overloaded }

  (chance_of_waiting, mean_in_progress) = occupancy(line, arrivals, people)

  // Those who have to wait do so for an exponential time, which spare capacity shortens.
  wait_if_queued = F64(effort(line, 1) * seconds_an_hour) / F64(spare)
  late = chance_of_waiting * (-F64(line.within) / wait_if_queued).exp()
  :flowing(Service {
    wait: chance_of_waiting * wait_if_queued,
    conversation: mean_in_progress * F64(seconds_an_hour) / F64(arrivals),
    on_time: share.from_fraction(1.0 - late),
  })
}

pub fn Queue.on_time(self) -> Share {
  match self {
    :quiet => whole
    :flowing(service) => service.on_time
    :overloaded => 0
  }
}

pub fn Queue.wait(self) -> F64? {
  claim if self is :overloaded { result is none }

  if self is :flowing(service) { service.wait } else { none }
}

// How many people the hour's customers would keep busy without a pause.
pub fn workload(line: Line, arrivals: Arrivals) -> F64 {
  F64(effort(line, arrivals)) / F64(effort_of_one_person(line))
}

// The seconds that a conversation takes when its person holds as many as they may.
pub fn slowest(line: Line) -> F64 { F64(line.handling * stretch(line, line.at_once)) / 100.0 }

// This may be more than any crew.
pub fn fewest_without_overload(line: Line, arrivals: Arrivals) -> Size {
  claim every people: Size { is_overloaded(line, arrivals, people) == (people < result) }

  if arrivals == 0 { 0 } else { effort(line, arrivals) / effort_of_one_person(line) + 1 }
}

// Returns none if even the largest crew would miss the target.
pub fn fewest_for_target(line: Line, arrivals: Arrivals) -> People? {
  claim if result is some(people) { reaches_target(line, arrivals, people) }
  claim every enough: People {
    if reaches_target(line, arrivals, enough) { result is some(people) and people <= enough }
  }

  for people in 0..=max_crew {
    if line.target.is_met_by(predict(line, arrivals, people).on_time()) { return people }
  }

  none
}

spec fn reaches_target(line: Line, arrivals: Arrivals, people: People) -> Bool {
  match predict(line, arrivals, people) {
    :quiet => true
    :flowing(service) => service.on_time * 100 >= line.target.percent * whole
    :overloaded => false
  }
}

// How long a conversation takes for someone who holds `held` of them, in percent of a lone one.
fn stretch(line: Line, held: Int) -> Int { 100 + line.slowdown * (held - 1) }

// Effort is in hundredths of a second at one place. It's an integer so that no rounding can hide
// an overload.
fn effort(line: Line, arrivals: Arrivals) -> Int {
  arrivals * line.handling * stretch(line, line.at_once)
}

fn effort_of_one_person(line: Line) -> Int { line.at_once * seconds_an_hour * 100 }

// How fast one person gets through `held` conversations, where 1 is the pace of a lone one.
fn pace(line: Line, held: Int) -> F64 {
  if held == 0 { 0.0 } else { F64(held * 100) / F64(stretch(line, held)) }
}

// Returns the chance that every place is taken, and the mean number of conversations in progress.
// It adds one place at a time by Erlang's recursion, which needs no factorials and can't overflow.
fn occupancy(line: Line, arrivals: Arrivals, people: People) -> (F64, F64) {
  offered = F64(arrivals * line.handling) / F64(seconds_an_hour)

  // These describe a desk with the places so far, which turns customers away when it's full.
  var team_pace = 0.0, chance_full = 1.0, in_progress = 0.0

  // This is the mean in progress at such a desk while it still has a free place.
  var in_progress_with_room = 0.0
  for held in 1..=line.at_once {
    extra_pace = pace(line, held) - pace(line, held - 1)
    for person in 1..=people {
      team_pace += extra_pace
      chance_full = offered * chance_full / (team_pace + offered * chance_full)
      in_progress_with_room = in_progress
      in_progress += chance_full * (F64((held - 1) * people + person) - in_progress)
    }
  }

  // Letting customers queue, in place of turning them away, makes Erlang B into Erlang C.
  waiting = chance_full / (1.0 - offered / team_pace * (1.0 - chance_full))
  (waiting, waiting * F64(people * line.at_once) + (1.0 - waiting) * in_progress_with_room)
}
