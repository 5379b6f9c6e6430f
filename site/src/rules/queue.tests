import ./desk { AtOnce, Seconds, Slowdown, Target }

const target = Target { percent: 80, weight: 1 }
const phones = Line { handling: 180, within: 20, target }
const chat = Line { handling: 600, at_once: 2, slowdown: 50, within: 60, target }

fn service(line: Line, arrivals: Arrivals, people: People) -> Service {
  :flowing(found) = predict(line, arrivals, people) else panic("the queue isn't flowing")
  found
}

// The usual worked example has 10 erlangs, and gives 39.0%, 64.0%, 79.6% and 88.8% in 20 seconds.
test "phones match the textbook's Erlang C figures" {
  on_time = [11, 12, 13, 14].map(people => (service(phones, 200, people).on_time + 500) / 1000)
  expect on_time == [390, 640, 796, 888]
  expect service(phones, 200, 11).wait.is_near(122.8, 0.05)
  expect service(phones, 200, 14).wait.is_near(7.8, 0.05)
  expect service(phones, 200, 11).conversation.is_near(180.0, 1e-6)
  expect fewest_for_target(phones, 200) == 14
}

test "work that exactly fills the crew is already an overload" {
  expect predict(phones, 200, 10) == :overloaded
  expect predict(phones, 199, 10) is :flowing(_)
  expect predict(phones, 1, 0) == :overloaded
  expect predict(phones, 0, 0) == :quiet
  expect fewest_for_target(phones, 9999) is none
}

// One person finishes 6 chats an hour with one open, and 8 with two. At 4 an hour, the chances of
// none, one, and two or more are as 3 : 2 : 2, and whoever queues waits a quarter of an hour.
test "a person with two chats gets through more, but each takes longer" {
  expect service(chat, 4, 1).wait.is_near(900.0 * 2.0 / 7.0, 1e-6)
  expect service(chat, 4, 1).conversation.is_near(900.0 * 6.0 / 7.0, 1e-6)
  expect predict(chat, 7, 1) is :flowing(_)
  expect predict(chat, 8, 1) == :overloaded
  expect workload(chat, 12) == 1.5
}

// Adds up the chance of each number of customers in turn, dealing them out to people one by one.
fn plain_wait(line: Line, arrivals: Arrivals, people: People) -> F64 {
  var held = List.filled(people, 0), chance = 1.0, all_chances = 1.0, queued = 0.0
  for customer in 0..5000 {
    if customer < people * line.at_once { held[customer % people] += 1 }
    finished_an_hour = held
      .filter(n => n > 0)
      .sum(
        n => F64(n) * 3600.0 / (F64(line.handling) * (1.0 + F64(line.slowdown * (n - 1)) / 100.0))
      )
    chance *= F64(arrivals) / finished_an_hour
    all_chances += chance
    queued += chance * F64(max(0, customer + 1 - people * line.at_once))
    if chance < 1e-18 { break }
  }

  queued / all_chances / F64(arrivals) * 3600.0
}

test "waits match a plain sum over every length of queue" (
  at_once: AtOnce,
  slowdown: Slowdown,
  crew: u8,
  busyness: u8,
) {
  line = Line { ..chat, at_once, slowdown }
  people = 1 + Int(crew) % 12
  most = (F64(people) / workload(line, 1) * 0.95).to_int_clamped(1, 9999)
  arrivals = 1 + Int(busyness) * (most - 1) / 255
  expect service(line, arrivals, people).wait.is_near(plain_wait(line, arrivals, people), 1e-4)
}

test "a promised wait is finite, and another person never makes it longer" (
  line: Line,
  arrivals: Arrivals,
) {
  var longest = F64.max_value(), least_on_time = 0
  for people in 0..=max_crew {
    :flowing(found) = predict(line, arrivals, people) else continue
    expect 0.0 <= found.wait <= longest and found.on_time >= least_on_time
    (longest, least_on_time) = (found.wait, found.on_time)
  }
}

// Like plain_wait, but it gives every figure. Someone who finds `ahead` others in the queue is late
// unless more than that many conversations end in time, and those end as a Poisson stream.
fn plain_service(line: Line, arrivals: Arrivals, people: People) -> (F64, F64, F64) {
  var held = List.filled(people, 0), ending_a_second = 0.0
  var chance = 1.0, all_chances = 0.0, talking = 0.0
  for customers in 0..people * line.at_once {
    all_chances += chance
    talking += chance * F64(customers)
    held[customers % people] += 1
    ending_a_second = held
      .filter(n => n > 0)
      .sum(n => F64(n) / (F64(line.handling) * (1.0 + F64(line.slowdown * (n - 1)) / 100.0)))
    chance *= F64(arrivals) / 3600.0 / ending_a_second
  }

  // The Poisson terms are kept as logarithms, since the first can be too small for a float.
  mean_ending = ending_a_second * F64(line.within)
  var log_of_term = -mean_ending, too_few_end = 0.0, ahead = 0, waited = 0.0, late = 0.0
  while chance > all_chances * 1e-18 {
    too_few_end += log_of_term.exp()
    all_chances += chance
    talking += chance * F64(people * line.at_once)
    waited += chance * F64(ahead + 1) / ending_a_second
    late += chance * too_few_end
    ahead += 1
    log_of_term += (mean_ending / F64(ahead)).ln()
    chance *= F64(arrivals) / 3600.0 / ending_a_second
  }

  (waited / all_chances, talking / all_chances / F64(arrivals) * 3600.0, 1.0 - late / all_chances)
}

// The arrivals that would keep the people busy for this many thousandths of the hour.
fn arrivals_for(line: Line, people: People, busy: Int) -> Int {
  slowest_percent = 100 + line.slowdown * (line.at_once - 1)
  people * line.at_once * 360 * busy / (line.handling * slowest_percent)
}

fn expect_plain_figures(line: Line, arrivals: Arrivals, people: People) {
  found = service(line, arrivals, people)
  (wait, conversation, on_time) = plain_service(line, arrivals, people)
  expect found.wait.is_near(wait, 1e-9 * (1.0 + wait))
  expect found.conversation.is_near(conversation, 1e-9 * conversation)

  // The share is kept to the nearest millionth.
  expect F64(found.on_time).is_near(on_time * 1e6, 0.501)
}

type Busy = Int where 1 <= it <= 999

test "the wait, the length and the share in time match a plain sum, for any line and crew" (
  line: Line,
  people: People,
  busy: Busy,
) {
  arrivals = min(arrivals_for(line, people, busy), 9999)
  if arrivals == 0 {
    expect predict(line, arrivals, people) == :quiet
  } else {
    expect_plain_figures(line, arrivals, people)
  }
}

// Drawn lines are often so quick that nobody waits, so these make sure of long queues too.
test "they match for small and large crews that are nearly overloaded" {
  for people in [1, 2, 13, 47, max_crew] {
    for at_once in 1..=6 {
      for slowdown in [0, 25, 100] {
        line = Line { ..chat, at_once, slowdown }
        for busy in [500, 900, 980, 999] {
          expect_plain_figures(line, arrivals_for(line, people, busy), people)
        }
      }
    }
  }
}

// This is the closed formula, with its powers and factorials built up a term at a time.
test "phones match Erlang C's closed formula for every size of crew" {
  for people in 1..=max_crew {
    for busy in [300, 700, 900, 999] {
      calls = arrivals_for(phones, people, busy)
      (erlangs, agents) = (F64(calls) * 180.0 / 3600.0, F64(people))
      var term = 1.0, with_someone_free = 0.0
      for busy_agents in 1..=people {
        with_someone_free += term
        term *= erlangs / F64(busy_agents)
      }

      with_all_busy = term * agents / (agents - erlangs)
      waiting = with_all_busy / (with_someone_free + with_all_busy)
      on_time = 1.0 - waiting * (-(agents - erlangs) * 20.0 / 180.0).exp()
      found = service(phones, calls, people)
      expect found.wait.is_near(waiting * 180.0 / (agents - erlangs), 1e-6)
      expect F64(found.on_time).is_near(on_time * 1e6, 0.501)
    }
  }
}
