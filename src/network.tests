// A network that has this trouble from 1s to 2s.
fn troubled(trouble: Trouble, link: Link = :both_ways(:broker)) -> Network {
  Network.new(10ms, [Fault { trouble, link, start: 1s, length: 1s }], seed: 1)
}

fn Network.many_arrivals(edit self) -> List<Duration> {
  var times = List<Duration>()
  for _ in 0..1000 { times.append(@arrivals(:worker(0), :broker, 1s)) }
  times
}

test "a fault covers its start, but not its end" {
  var network = troubled(:drop(100))
  for (now, expected) in [(999ms, 1), (1s, 0), (1999ms, 0), (2s, 1)] {
    expect network.arrivals(:worker(0), :broker, now).size == expected
  }

  expect network.arrivals(:broker, :worker(0), 3s) == [3010ms]
}

// Whether packets get from worker 0 to the broker, back again, and from worker 1 to the broker.
fn open_ways(cut: Link) -> [Bool; 3] {
  var network = troubled(:drop(100), cut)
  [
    network.arrivals(:worker(0), :broker, 1s).size == 1,
    network.arrivals(:broker, :worker(0), 1s).size == 1,
    network.arrivals(:worker(1), :broker, 1s).size == 1,
  ]
}

test open_ways {
  :from(:worker(0))      => [false, true, true]
  :to(:worker(0))        => [true, false, true]
  :both_ways(:worker(0)) => [false, false, true]
  :to(:broker)           => [false, true, false]
}

test "a share of the packets is dropped or doubled" {
  var lossy = troubled(:drop(30)), echoing = troubled(:duplicate(30))
  expect 650 < lossy.many_arrivals().size < 750
  expect 1250 < echoing.many_arrivals().size < 1350
}

test "a delay reorders packets, within its limit" {
  var network = troubled(:delay(500ms))
  times = network.many_arrivals()
  expect times.size == 1000 and not times.is_sorted()
  expect times.all(time => 1010ms <= time <= 1510ms)
}

test "a delay of less than a millisecond still holds packets" {
  var network = troubled(:delay(900us))
  expect network.many_arrivals().any(time => time > 1010ms)
}

test "a delay of any length uses its whole range, and no more" (seed: u32) {
  var rng = random.new(seed)
  for digits in 1..=16 {
    up_to = rng.between(1, Int(10).pow(digits)) * 1us
    var network = troubled(:delay(up_to))
    delays = network.many_arrivals().map(time => time - 1010ms).sorted()
    expect 0s <= delays[0] <= up_to / 20
    expect up_to - up_to / 20 <= delays[delays.size - 1] <= up_to
  }
}
