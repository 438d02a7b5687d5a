// The simulated network, which decides when each packet arrives, and how many times.
import random
import ./protocol { WorkerId }
import ./spans { Span }

pub type Node = broker | worker(WorkerId)
pub type Link = from(Node) | to(Node) | both_ways(Node)

pub type Percent = Int where 0 <= it <= 100
pub type Trouble = drop(Percent) | duplicate(Percent) | delay(up_to: Span)

// Trouble for the packets that are sent on a link from `start` until just before `start + length`.
pub data Fault { trouble: Trouble, link: Link, start: Span, length: Span }

pub type Network {
  latency: Duration,
  rng: random.Rng,
  upcoming: Deque<Fault>,  // By start.
  active: List<Fault> = [],
}

pub fn Network.new(latency: Duration, faults: [Fault], seed: Int) -> Network {
  upcoming = Deque.of(faults.sorted_by(fault => fault.start))
  Network { latency, rng: random.new(seed), upcoming }
}

fn Link.carries(self, from: Node, to: Node) -> Bool {
  match self {
    :from(node) => node == from
    :to(node) => node == to
    :both_ways(node) => node == from or node == to
  }
}

// Returns when each copy of a packet that's sent now arrives. There are none if it's lost. `now`
// mustn't go back from one call to the next.
pub fn Network.arrivals(edit self, from: Node, to: Node, now: Duration) -> List<Duration> {
  while @upcoming.first() is some(fault) and fault.start <= now {
    @active.push(fault)
    @upcoming.pop_front()
  }

  @active.retain(fault => now < fault.start + fault.length)

  var copies = 1, most_delay = 0s
  for fault in @active {
    if not fault.link.carries(from, to) { continue }
    match fault.trouble {
      :drop(percent) => if @rng.below(100) < percent { return [] }
      :duplicate(percent) => if @rng.below(100) < percent { copies += 1 }
      :delay(up_to) => most_delay += up_to
    }
  }

  // Each copy draws its own delay, so packets can overtake each other.
  var times = List<Duration>()
  for _ in 0..copies {
    times.push(now + @latency + @rng.between(0, most_delay.micros()) * 1us)
  }

  times
}
