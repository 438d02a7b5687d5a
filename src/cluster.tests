// A Cluster in which nothing could happen would keep every claim, so these show that work gets
// done.
type Who = Size where it < 3

// A packet is named by how many were sent after it.
type Step =
  | wait(tenths: u8)
  | tick(Who)
  | exchange(Who)
  | deliver_report(age: u8)
  | deliver_reply(age: u8)
  | finish(Who)
  | poison(Who, message: u8)
  | restart_worker(Who)
  | restart_broker
  | reclaim
  | end_overdue_holds
  | call_workers
  | retry(group: u8)

// A worker reports if it's due to, and hears the answer at once.
fn Cluster.exchange(edit self, id: WorkerId, edit log: List<Event>) {
  reports = @reports.size
  replies = @replies.size
  @tick(id, edit log)
  if @reports.size > reports { @deliver_report(reports, edit log) }
  if @replies.size > replies { @deliver_reply(replies, edit log) }
}

fn Cluster.perform(edit self, step: Step) {
  var log = List<Event>()
  match step {
    :wait(tenths) => @wait(Int(tenths) * 100ms)
    :tick(id) => @tick(id, edit log)
    :exchange(id) => @exchange(id, edit log)
    :deliver_report(age) => if age < @reports.size {
      @deliver_report(@reports.size - 1 - age, edit log)
    }
    :deliver_reply(age) => if age < @replies.size {
      @deliver_reply(@replies.size - 1 - age, edit log)
    }
    :finish(id) => @finish(id, edit log)
    :poison(id, message) => @poison(id, message % 5)
    :restart_worker(id) => @restart_worker(id)
    :restart_broker => @restart_broker()
    :reclaim => @reclaim(edit log)
    :end_overdue_holds => @end_overdue_holds(edit log)
    :call_workers => @call_workers()
    :retry(group) => _ = @retry(group % 2, @broker.groups[group % 2].next(), edit log)
  }
}

test "a group goes to a second worker only when the first one's time is up" {
  var cluster = Cluster.new([1], Policy {}, worker_count: 2, heartbeat: 100ms)
  for step in [Step.exchange(0), :wait(29), :reclaim, :exchange(1)] { cluster.perform(step) }
  first = Batch { loan: 1, group: 0, first: 0, size: 1 }
  expect cluster.workers.map(it => it.task) == [:running(first, 3s), :idle]

  for step in [Step.wait(1), :reclaim, :exchange(1), :tick(0), :deliver_reply(1)] {
    cluster.perform(step)
  }

  second = Batch { ..first, loan: 2 }
  expect cluster.workers.map(it => it.task) == [:reporting(first, :gave_up), :running(second, 6s)]
}

test "whatever has happened, healthy nodes go on to finish the work" (steps: List<Step>) {
  own_restarts = Frozen.of(Map<WorkerId, Duration>.of_pairs([(0, 20s), (1, 0s)]))
  policy = each(Policy {}, Policy { own_restarts })
  var cluster = Cluster.new([5, 1], policy, worker_count: 3, heartbeat: 1s), log = List<Event>()
  for step in steps { cluster.perform(step) }
  for id in cluster.poisoned.keys() { cluster.restart_worker(id) }

  for _ in 0..100 {
    cluster.wait(1s)
    cluster.end_overdue_holds(edit log)
    cluster.reclaim(edit log)
    for id in 0..3 {
      cluster.exchange(id, edit log)
      cluster.finish(id, edit log)
      cluster.exchange(id, edit log)
    }

    for id in 0..2 {
      _ = cluster.release(id, cluster.broker.groups[id].next(), edit log)
    }
  }

  expect cluster.broker.groups.all(group => group.is_finished())
}

test "a message is set aside by crashes that really happened, however often they're reported" {
  var cluster = Cluster.new([1], Policy {}, worker_count: 2, heartbeat: 1s)
  for step in [Step.exchange(0), :restart_worker(0), :exchange(0), :deliver_report(0)] {
    cluster.perform(step)
  }

  expect cluster.broker.groups[0].witnesses == [0] and cluster.crashed.size == 1

  for step in [Step.exchange(1), :restart_worker(1), :exchange(1)] { cluster.perform(step) }
  expect cluster.broker.groups[0].is_set_aside() and cluster.crashed.map(it => it.worker) == [0, 1]
}

test "a message can take two workers down, and a third only once the first has had time" {
  var cluster = Cluster.new([1], Policy { restart: 10s }, worker_count: 3, heartbeat: 1s)
  for id in 0..3 {
    for step in [Step.exchange(id), :poison(id, 0), :wait(30), :reclaim] { cluster.perform(step) }
  }

  expect cluster.poisoned.keys() == [0, 1]

  for step in [Step.wait(70), :end_overdue_holds, :exchange(2), :poison(2, 0)] {
    cluster.perform(step)
  }

  expect cluster.poisoned.values().map(it => it.at) == [0s, 3s, 16s]
}
