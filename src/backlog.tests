import ./item { Kind, Name }

fn queued(name: Name, kind: Kind, due: Duration? = none) -> Item {
  deadline = due.map(time => Moment.epoch() + time)
  Item { id: item.id_of(name, ""), name, kind, size: 100, queued_at: Moment.epoch(), deadline }
}

fn Backlog.names(self) -> Text { @items.map(item => item.name).join(" ") }

test "items are kept in order of priority, and ties in order of arrival" {
  var backlog = Backlog.new()
  backlog.put(queued("a", :photo))
  backlog.put(queued("b", :photo))
  backlog.put(queued("c", :draft))
  backlog.put(queued("d", :draft, 2h))
  backlog.put(queued("e", :photo, 1h))
  backlog.put(queued("f", :check_in))
  expect backlog.names() == "f e d c a b"

  backlog.put(queued("b", :photo, 0s))
  backlog.remove(item.id_of("d", ""))
  expect backlog.names() == "f b e c a"
}

test "a rejected item gets one more try, and another once it's queued again" {
  var backlog = Backlog.new()
  a = queued("a", :photo)
  backlog.put(a)
  expect backlog.deserves_retry(a.id) and not backlog.deserves_retry(a.id)
  backlog.put(a)
  expect backlog.deserves_retry(a.id)
}

test "a job has what's left of its item, and of its time" {
  var backlog = Backlog.new(), past = History.new()
  a = queued("a", :draft, 1h)
  backlog.put(a)
  _ = past.apply(:progress(a.id, 30))
  expect backlog.jobs(past, Moment.epoch(), Moment.epoch() + 20m)
    == [Job { kind: :draft, bytes_left: 70, due_in: 40m }]
}

test "a check-in is due when the editors expect it, unless its own deadline is sooner" {
  var backlog = Backlog.new()
  for due in [some(1h), 9h, none] { backlog.put(queued("{due else 0s}", :check_in, due)) }
  jobs = backlog.jobs(History.new(), Moment.epoch() + 6h, Moment.epoch())
  expect jobs.filter_map(job => job.due_in) == [1h, 6h, 6h]
}

type Step = load | set_aside | clear | put_off | look

test "however often an item is loaded, each of its deadlines is reported once" (steps: List<Step>) {
  var backlog = Backlog.new(), due = 1s, reports = 0, seen = Set<Duration>()
  for step in steps {
    if step is :put_off { due += 1s }
    match step {
      :load | :put_off => backlog.put(queued("a", :check_in, due))
      :set_aside => backlog.remove(item.id_of("a", ""))
      :clear => backlog.clear()
      :look => {
        reports += backlog.newly_late(Moment.epoch() + 24h, Moment.epoch() + 48h).size
        if not backlog.items.is_empty() { _ = seen.add(due) }
      }
    }
  }

  expect reports == seen.size
}
