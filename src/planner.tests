import ./tariff { Tariff }

const mobile = Route {
  link: Link {
    name: "mobile",
    dial_delay: 5s,
    tariff: Tariff { unit: 1m, unit_price: 0.05, minimum_units: 1 },
    speed: 50_000,
    allowance: none,
    check_in_allowance: 0,
    is_cheap: true,
  },
  stage: :idle,
  speed: 50_000,
}

const satellite = Route {
  link: Link {
    name: "satellite",
    dial_delay: 40s,
    tariff: Tariff { unit: 1m, unit_price: 1, minimum_units: 2 },
    speed: 1000,
    allowance: 1_000_000,
    check_in_allowance: 10_000,
    is_cheap: false,
  },
  stage: :idle,
  speed: 1000,
}

const no_mobile = Route { ..mobile, stage: :unusable }
const on_satellite = Route { ..satellite, stage: :online(10s), units_bought: 2 }
const photo = Job { kind: :photo, bytes_left: 500_000, due_in: none }

// The satellite needs 40 s to dial and 150 s to send this, so with the margin it waits until 250 s.
fn draft(due_in: Duration) -> Job { Job { kind: :draft, bytes_left: 97_000, due_in } }
fn check_in(due_in: Duration) -> Job { Job { kind: :check_in, bytes_left: 100, due_in } }

fn orders(jobs: [Job], routes: [Route], for_work: Money = 50) -> List<Order> {
  funds = Funds { for_check_ins: for_work + 10, for_work }
  List.filled_by(routes.size, this => order_for(this, jobs, routes, funds, 1m))
}

// Names each link that's worth paying for, and the job that makes it so.
fn payers(jobs: [Job], routes: [Route], for_work: Money = 50) -> Text {
  var found = List<Text>()
  for at, order in orders(jobs, routes, for_work) {
    if order.payer is some(job) { found.push("{routes[at].link.name} {job}") }
  }

  found.join(", ")
}

test "a routine item waits for a cheap link" {
  expect payers([photo], [no_mobile, satellite]) == ""
  expect payers([photo], [mobile, satellite]) == "mobile 0"
}

test "the satellite waits for the last safe moment, and still dials when it's late" {
  expect payers([draft(each(251s, 24h * 3650))], [no_mobile, satellite]) == ""
  expect payers([draft(each(250s, 0s, -1h))], [no_mobile, satellite]) == "satellite 0"
}

test "deadlines that share a link are counted together" {
  expect payers([draft(400s), draft(400s)], [no_mobile, satellite]) == "satellite 1"
}

test "a cheap link that can meet the deadline spares the satellite" {
  expect payers([draft(each(200s, 0s))], [mobile, satellite]) == "mobile 0"
}

test "a cheap link that's crawling or failing is still tried, but isn't counted on" {
  doubtful = each(Route { ..mobile, speed: 100 }, Route { ..mobile, failures: 1 })
  expect payers([draft(200s)], [doubtful, satellite]) == "mobile 0, satellite 0"
}

test "the satellite takes an urgent job over from a crawling call" {
  crawling = Route { ..mobile, speed: 100, stage: :online(30s), carrying: 0 }
  expect orders([draft(200s), photo], [crawling, on_satellite])
    == [Order { payer: 1, cargo: 1 }, Order { payer: 0, cargo: 0 }]
}

test "bought time is filled with other work, which buys no more" {
  expect orders([draft(1h), photo], [no_mobile, on_satellite])[1] == Order { payer: none, cargo: 0 }
  expect orders([photo], [no_mobile, on_satellite])[1] == Order { payer: none, cargo: 0 }
}

test "a job that a call was bought for is finished, even once it's ahead of time" {
  expect payers([draft(1h)], [no_mobile, Route { ..on_satellite, paid_for: 0 }]) == "satellite 0"
}

test "a check-in goes first, but doesn't pay for another job's call" {
  expect orders([check_in(1h), draft(0s)], [no_mobile, on_satellite])[1]
    == Order { payer: 1, cargo: 0 }
}

test "a job that the money or the allowance can't finish isn't started, and blocks no other" {
  urgent_photo = Job { ..photo, due_in: 0s }
  expect payers([urgent_photo], [no_mobile, satellite], for_work: 9) == "satellite 0"
  expect orders([urgent_photo, draft(0s)], [no_mobile, on_satellite], for_work: 6.99)[1]
    == Order { payer: 1, cargo: 1 }
  expect payers([urgent_photo], [no_mobile, Route { ..satellite, bytes_used: 500_000 }]) == ""
}

test "a link isn't counted on if the money can't cover its hang-up too" {
  quick = Route {
    ..satellite,
    link: Link { ..satellite.link, name: "quick", dial_delay: 1s },
    hang_up_time: 1m,
  }

  expect payers([draft(0s)], [quick, satellite], for_work: 3) == "quick 0"
  expect payers([draft(0s)], [quick, satellite], for_work: 2.99) == "satellite 0"
}

test "only a check-in gets the last of the money, or of the allowance" {
  jobs = [draft(0s), check_in(0s)]
  expect payers(jobs, [no_mobile, satellite], for_work: 0) == "satellite 1"
  expect payers(jobs, [no_mobile, Route { ..satellite, bytes_used: 990_000 }]) == "satellite 1"
}

test "only the cheapest link that works is paid for routine items" {
  tariff = Tariff { ..mobile.link.tariff, unit_price: 0 }
  wifi = Route { ..mobile, link: Link { ..mobile.link, name: "wifi", tariff } }
  expect payers([photo], [mobile, wifi]) == "wifi 0"
  expect payers([photo], [mobile, mobile]) == "mobile 0"
  expect payers([photo], [mobile, Route { ..wifi, failures: 1 }]) == "mobile 0, wifi 0"
}

test "a dial is given up once another call has its job" {
  dialing = Route { ..satellite, stage: :dialing(20s), units_bought: 2, paid_for: 0 }
  working = Route { ..mobile, stage: :online(1s), units_bought: 1, carrying: 0 }
  expect orders([draft(200s), photo], [mobile, dialing])[1].payer == 0
  expect orders([draft(200s), photo], [working, dialing])[1].payer is none
}

test "a check-in doesn't pay while it's behind work, which pays only in its own right" {
  behind = Route { ..on_satellite, unanswered: :work(1) }
  expect orders([check_in(0s), draft(0s)], [no_mobile, behind])[1] == Order { payer: 1, cargo: 0 }
  expect payers([check_in(0s), draft(1h)], [no_mobile, Route { ..behind, paid_for: 1 }])
    == "satellite 1"

  // It's routine, can wait, can't be afforded or has been canceled.
  expect orders([check_in(0s), each(photo, draft(1h))], [no_mobile, behind])[1]
    == Order { payer: none, cargo: 0 }
  expect payers([check_in(0s), Job { ..photo, due_in: 0s }], [no_mobile, behind], for_work: 1) == ""
  expect payers([check_in(0s)], [no_mobile, Route { ..behind, unanswered: :work(none) }]) == ""
}

test "on a cheap link, routine work that's ahead of a check-in pays" {
  behind = Route { ..mobile, stage: :online(10s), units_bought: 1, unanswered: :work(2) }
  expect payers([check_in(each(0s, 1h)), photo, photo], [behind]) == "mobile 2"
}

test "a deadline that's waiting behind a check-in doesn't pay in its place" {
  behind = Route { ..on_satellite, unanswered: :work(2) }
  expect payers([check_in(0s), draft(0s), photo], [no_mobile, behind]) == ""
  expect payers([check_in(1h), draft(0s), photo], [no_mobile, behind]) == "satellite 1"
}

type Seconds = Int where 0 <= it <= 600
type Kilobytes = Int where 0 <= it <= 5000
type Drafts = List<(Seconds, Kilobytes)> where 1 <= it.size <= 6

test "a cheap call with money to spare sends the nearest deadline, whichever it was bought for" (
  drafts: Drafts,
) {
  jobs = drafts.sorted()
    .map(((seconds, kilobytes)) => Job { ..draft(1s * seconds), bytes_left: kilobytes * 1000 })

  begun = each(0..jobs.size)
  call = Route { ..mobile, stage: :online(10s), units_bought: 1, paid_for: begun, carrying: begun }
  cargo = orders(jobs, [call, satellite])[0].cargo else panic("there's work to send")

  // The exception is one that's lost, for one that isn't.
  in_time = List.filled_by(jobs.size, at => {
    round_trips = if at == begun { 0s } else { 3s }
    jobs[at].due_in is some(due_in) and round_trips + 20us * jobs[at].bytes_left <= due_in
  })

  expect cargo == 0 or (in_time[cargo] and not in_time[0])
}

type Cents = Int where 0 <= it <= 50
type Count = Int where 1 <= it <= 9
data CheapLink { cents: Cents, minimum: Count, speed: Count, has_failed: Bool }
type CheapLinks = List<CheapLink> where it.size <= 4

test "a routine item gets a call that it can afford, if any cheap link has one" (
  links: CheapLinks,
  cents: Cents,
) {
  routes = links.map(link => {
    tariff = Tariff { unit: 1m, unit_price: Money.units(link.cents), minimum_units: link.minimum }
    failures: Size = if link.has_failed { 1 } else { 0 }
    Route { ..mobile, link: Link { ..mobile.link, tariff, speed: link.speed * 1000 }, failures }
  })

  var could_dial = false, dials = false
  for at, order in orders([photo], routes, Money.units(cents)) {
    if links[at].cents * links[at].minimum > cents { continue }
    could_dial = true
    if order.payer is not none { dials = true }
  }

  expect dials == could_dial
}

test "a call isn't closed if the link would have to be dialed again as soon as it's down" (
  seconds: Seconds,
) {
  hang_up_time: HangUpTime = each(1s, 4s, 1m)
  open = Route { ..on_satellite, stage: :online(2m - hang_up_time), hang_up_time }
  if payers([draft(1s * seconds)], [open]) == "" {
    expect payers([draft(1s * seconds - hang_up_time)], [Route { ..satellite, hang_up_time }]) == ""
  }
}

test "a check-in that the money can't finish buys nothing, and only fills time that's spare" {
  long = Job { ..check_in(0s), bytes_left: 800_000 }
  expect orders([long, photo], [on_satellite], for_work: 0) == [Order { payer: none, cargo: 0 }]
  expect orders([long, check_in(1h)], [on_satellite], for_work: 0)
    == [Order { payer: none, cargo: 1 }]
  expect orders([Job { ..long, bytes_left: 5_000_000_000 }, photo], [mobile])
    == [Order { payer: 1, cargo: 1 }]
}

test "a check-in isn't left to a cheaper link whose data can't finish it" {
  tariff = Tariff { ..mobile.link.tariff, unit_price: 0 }
  wifi = Route { ..mobile, link: Link { ..mobile.link, name: "wifi", tariff, allowance: 5000 } }
  expect payers([Job { ..check_in(1h), bytes_left: 6000 }], [mobile, wifi]) == "mobile 0"
}

type SmallKilobytes = Int where 1 <= it <= 300
type Deadlines = List<(Seconds, SmallKilobytes)> where 1 <= it.size <= 6

test "late work costs no deadline, is still paid for, and keeps its place if it's in nobody's way" (
  drawn: Deadlines,
  is_cheap: Bool,
) {
  // The link takes a second for each kilobyte, and three more for each item.
  var waiting = List<(Int, Int, Bool)>(), all_time = 0, time_without_late = 0, is_in_way = false
  for (due, kilobytes) in drawn.sorted() {
    can_be_met = time_without_late + 3 + kilobytes <= due
    all_time += 3 + kilobytes
    if can_be_met { time_without_late += 3 + kilobytes }
    if can_be_met and all_time > due { is_in_way = true }
    waiting.push((due, kilobytes, can_be_met))
  }

  route = Route { ..on_satellite, link: Link { ..satellite.link, allowance: none, is_cheap } }
  var now = 0
  while not waiting.is_empty() {
    jobs = waiting.map(((due, kilobytes, _)) => Job {
      ..draft(1s * (due - now)),
      bytes_left: kilobytes * 1000,
    })

    order = order_for(0, jobs, [route], Funds { for_check_ins: 50, for_work: 50 }, 10m)
    cargo = order.cargo else panic("there's work to send")
    expect order.payer is not none and (is_in_way or cargo == 0)
    (due, kilobytes, can_be_met) = waiting.remove(cargo)
    now += 3 + kilobytes
    if can_be_met { expect now <= due }
  }
}

test "lost work lets a deadline pass on one link, and goes on being paid for on another" {
  lost = Job { ..photo, due_in: 0s }
  expect orders([lost, lost, draft(200s)], [on_satellite, on_satellite])
    == [Order { payer: 2, cargo: 2 }, Order { payer: 1, cargo: 1 }]
}

test "a late check-in lets nothing pass, and nor does work that only bad luck would make late" {
  first = each(Job { ..check_in(0s), bytes_left: 97_000 }, draft(100s))
  expect orders([first, draft(150s)], [on_satellite]) == [Order { payer: 0, cargo: 0 }]
}

type Dollars = Int where 0 <= it <= 20

test "on any link, lost work only pays if that leaves the money for a deadline on another" (
  kilobytes: SmallKilobytes,
  for_work: Dollars,
  is_cheap: Bool,
) {
  // Only the satellite has the data for the story, which costs 9.00 there.
  other = Route { ..satellite, link: Link { ..satellite.link, allowance: 400_000, is_cheap } }
  jobs = [Job { ..draft(0s), bytes_left: kilobytes * 1000 }, Job { ..photo, due_in: 1h }]
  cost = max((3 + kilobytes).ceil_div(60), 2)
  pays = orders(jobs, [other, satellite], Money.units(for_work * 100))[0].payer == 0
  if for_work >= 9 { expect pays == (cost + 9 <= for_work) }
}

test "a deadline passes lost work on a cheap link only if that spares an expensive call" {
  // The lost work has ten minutes to go, and the satellite would dial with 250 s left.
  lost = Job { ..photo, bytes_left: 30_000_000, due_in: 0s }
  call = Route { ..mobile, stage: :online(10s), units_bought: 1, paid_for: 0, carrying: 0 }
  dialing = Route { ..satellite, stage: :dialing(20s), units_bought: 2, paid_for: 1 }
  expect payers([lost, draft(each(240s, 500s))], [call, each(satellite, dialing)]) == "mobile 1"
  expect payers([lost, draft(700s)], [call, satellite]) == "mobile 0"
  expect orders([lost, draft(240s)], [call, on_satellite])[0].cargo == 0
}

data Rival { dial_seconds: Count, is_by_second: Bool, cents: Count }

fn Rival.route(self) -> Route {
  tariff = if @is_by_second {
    Tariff { unit: 1s, unit_price: Money.units(@cents), minimum_units: 1 }
  } else {
    Tariff { unit: 20s, unit_price: Money.units(@cents * 10), minimum_units: 3 }
  }

  link = Link { ..satellite.link, dial_delay: 1s * @dial_seconds, tariff }
  Route { ..satellite, link, hang_up_time: 4s }
}

// A deadline of about the time that the item needs, where a few seconds decide between the links.
data CloseCall { kilobytes: Cents, spare_seconds: Cents }
type CloseCalls = List<CloseCall> where 1 <= it.size <= 3

test "a dial never drives its own item to another link" (
  rivals: [Rival; 2],
  check_in_seconds: Seconds?,
  drafts: CloseCalls,
) {
  jobs = [check_in(check_in_seconds.map(seconds => 1s * seconds) else 6h)]
    + drafts
      .map(close => (close.kilobytes * 3 / 2 + close.spare_seconds, close.kilobytes))
      .sorted()
      .map(((seconds, kilobytes)) => Job { ..draft(1s * seconds), bytes_left: kilobytes * 1000 })

  // Nothing changes but the keeper's own dials.
  var routes = rivals.map(rival => rival.route())
  for at in [0, 1, 0] {
    route = routes[at]
    if route.stage is :idle and orders(jobs, routes)[at].payer is some(job) {
      expect routes[1 - at].paid_for != job
      units_bought = meter.first_units(route.link.tariff, route.hang_up_time)
      routes[at] = Route {
        ..route,
        stage: :dialing(route.link.dial_delay),
        units_bought,
        paid_for: job,
      }
    }
  }

  // Whichever is answered first is still wanted, unless its job has joined an earlier one's dial.
  first = each(0, 1)
  if routes[first].stage is :dialing(_) {
    routes[first].stage = :online(0s)
    may_have_joined = routes[1 - first].paid_for is some(other)
      and routes[first].paid_for is some(own)
      and other < own
    expect orders(jobs, routes)[first].payer is not none or may_have_joined
  }
}

test "a check-in that can wait doesn't take the data that a deadline needs" {
  jobs = [Job { ..check_in(6h), bytes_left: 1500 }, Job { ..draft(1m), bytes_left: 4000 }]
  expect payers(jobs, [Route { ..satellite, bytes_used: 984_000 }]) == "satellite 1"
}

test "a paid call that should be in time isn't left for a link that's only a little quicker" {
  quick = Route { ..satellite, link: Link { ..satellite.link, name: "quick", dial_delay: 1s } }
  call = Route { ..on_satellite, speed: 950, paid_for: 0, carrying: 0 }
  expect payers([draft(106s)], [call, quick]) == "satellite 0"
  expect payers([draft(each(105s, 152s))], [call, quick]) == "quick 0"
}

test "work on an expensive link is priced on calls like the latest, each with its minimum" {
  (record, price) = each(
    (Record.steady(100), Money.units(1700)),
    (:dropping(10s, 10_000), 20),
    (:dropping(170s, 48_000), 8),
    (:dropping(1h, 3_600_000), 2),
  )

  poor = Route { ..satellite, record }
  expect payers([draft(0s)], [poor], for_work: price) == "satellite 0"
  expect payers([draft(0s)], [poor], for_work: price - 0.01) == ""
}

test "calls that get nothing through stop neither a check-in, a cheap link nor the filling of time" {
  record = Record.dropping(3s, 0)
  expect payers([check_in(0s)], [Route { ..satellite, record }]) == "satellite 0"
  expect payers([draft(0s)], [Route { ..mobile, record }]) == "mobile 0"
  expect orders([draft(0s)], [Route { ..on_satellite, record }])
    == [Order { payer: none, cargo: 0 }]
}

// Says whether the first route's call would be ended, if it were stuck on the last job.
fn gives_up(jobs: [Job], routes: [Route], for_work: Money = 50) -> Bool {
  var stuck = copy routes
  stuck[0].unanswered = :work(jobs.size - 1)
  needs_new_call(0, jobs, stuck, Funds { for_check_ins: for_work + 10, for_work }, 1m)
}

const on_mobile_call = Route { ..mobile, stage: :online(10s), units_bought: 1 }

test "a stuck call is ended once waiting would lose any link that could be in time" {
  expect gives_up([draft(250s), photo], [on_mobile_call, satellite])
  expect not gives_up([draft(251s), photo], [on_mobile_call, satellite])
  expect not gives_up([draft(250s), photo], [on_mobile_call])
  expect gives_up(
    [each(draft(70s), draft(0s), check_in(1m), check_in(0s)), photo],
    [on_mobile_call],
  )
}

test "a stuck call isn't ended for the work that it's sending, or without the money for another" {
  expect not gives_up([check_in(1h), draft(10s)], [on_mobile_call, satellite])
  expect gives_up([draft(200s), photo], [on_satellite], for_work: 2)
  expect not gives_up([draft(200s), photo], [on_satellite], for_work: 1.99)
}

test "a stuck call isn't ended for what's late anyway, at the cost of a minimum or a deadline" {
  expect not gives_up([check_in(0s), photo], [on_satellite])
  expect gives_up([check_in(0s), photo], [on_satellite, mobile])
  expect not gives_up([draft(0s), draft(1h)], [on_mobile_call])
}

const warning = ReplyJob { is_urgent: true, size: 1000, bytes_left: 1000 }
const query = ReplyJob { ..warning, is_urgent: false }
const notes = ReplyJob { is_urgent: false, size: 200_000, bytes_left: 200_000 }

// Returns the replies' order for the last of the routes.
fn reply_order(
  jobs: [Job],
  replies: [ReplyJob],
  routes: [Route],
  for_replies: Money = 0,
  for_work: Money = 50,
) -> ReplyOrder {
  (this, funds) = (routes.size - 1, Funds { for_check_ins: for_work + 10, for_work, for_replies })
  own = order_for(this, jobs, routes, funds, 1m)
  reply_order_for(this, own, jobs, replies, routes, funds, 1m)
}

test "asking and fetching go after check-ins and deadlines that can't wait, and before the rest" {
  first = each(check_in(0s), check_in(1h), draft(200s))
  expect reply_order([first], [warning], [on_satellite]) == ReplyOrder {}
  expect reply_order([each(draft(0s), draft(1h), photo)], [warning], [on_satellite]).cargo == 0
}

test "a reply that buys nothing only passes work that would, if it's urgent and short" {
  on_mobile = Route { ..mobile, stage: :online(10s), units_bought: 1, paid_for: 0 }
  long = Job { ..each(photo, draft(10h), draft(0s)), bytes_left: 5_000_000 }
  short = Job { ..photo, bytes_left: 5000 }
  reply = each(notes, ReplyJob { ..warning, size: 1001 }, query)
  expect reply_order([long], [reply, warning], [on_mobile]).cargo == 1
  expect reply_order([short], [reply, warning], [on_mobile]).cargo == 1
  expect reply_order([short], [reply, query], [on_mobile]).cargo == 0
}

test "a reply that the data can't finish, beside her deadlines, lets the next one by" {
  low = Route { ..on_satellite, bytes_used: 700_000 }
  expect reply_order([photo], [notes, query], [low]).cargo == 0
  expect reply_order([draft(1h)], [notes, each(query, warning)], [low]).cargo == 1
  expect reply_order([], [warning], [Route { ..low, bytes_used: 989_000 }]).cargo is none
}

test "a reply doesn't take paid time from a deadline that couldn't afford another call" {
  expect reply_order([draft(1h)], [notes], [on_satellite], for_work: 2).cargo == 0
  expect reply_order([draft(1h)], [notes], [on_satellite], for_work: 1.99).cargo is none
}

test "a reply is left to the call that's fetching it" {
  expect reply_order(
    [],
    [notes, notes],
    [Route { ..on_satellite, fetching: 0 }, on_satellite],
  ).cargo == 1
}

test "a check-in doesn't pay while it's behind a reply" {
  expect payers([check_in(0s)], [Route { ..on_satellite, unanswered: :reply(0) }]) == ""
}

const map = ReplyJob { ..notes, is_urgent: true }

const free = Tariff { ..mobile.link.tariff, unit_price: 0 }
const free_wifi = Route { ..mobile, link: Link { ..mobile.link, name: "wifi", tariff: free } }

test "a routine reply only pays for the cheapest cheap link, and only within its budget" {
  expect reply_order([], [notes], [each(satellite, on_satellite)], 50).payer is none
  expect reply_order([photo], [notes], [mobile], 0.05).payer == 0
  expect reply_order([], [notes], [mobile], 0.04).payer is none
  expect reply_order([], [notes], [free_wifi, mobile], 50).payer is none
  expect reply_order([], [notes], [mobile, free_wifi], 0).payer == 0
}

test "an urgent reply dials the cheapest link that works, if the money would finish it" {
  expect reply_order([], [map], [no_mobile, satellite], 4).payer == 0
  expect reply_order([], [map, warning], [no_mobile, satellite], 3.99).payer == 1
  expect reply_order([], [map], [mobile, satellite], 50).payer is none
  expect reply_order([], [warning], [on_satellite, mobile], 50).payer is none

  failing = Route { ..mobile, failures: 1 }
  expect reply_order([], [map], [failing, satellite], 4).payer == 0
  expect reply_order([], [map], [satellite, failing], 4).payer is none
  expect reply_order([], [map], [satellite, failing], 4.05).payer == 0
}

test "a reply leaves the money that a deadline needs, even on a link with no signal" {
  // Only the satellite has the data for the draft, which costs 2.00 there.
  small = Route { ..mobile, link: Link { ..mobile.link, allowance: 50_000 } }
  dropping = Route { ..satellite, record: :dropping(3s, 0) }
  routes = [each(satellite, Route { ..satellite, stage: :unusable }, dropping), small]
  jobs = [draft(each(0s, 48h))]
  expect reply_order(jobs, [warning], routes, 2, for_work: 2.04).payer is none
  expect reply_order(jobs, [warning], routes, 2, for_work: 2.05).payer == 0
}

test "a reply's dial is given up for a cheaper link, unless an urgent job now needs it" {
  dialing = Route {
    ..satellite,
    stage: :dialing(20s),
    units_bought: 2,
    is_for_reply: true,
    paid_for_reply: 0,
  }

  expect reply_order([], [warning], [no_mobile, dialing]).payer == 0
  expect reply_order([], [warning], [mobile, dialing]).payer is none
  expect payers([check_in(0s)], [dialing]) == "satellite 0" and payers([photo], [dialing]) == ""
}

test "a reply doesn't keep a unit that a check-in booked, and no longer needs" {
  ending = Route { ..on_satellite, stage: :online(118s), units_bought: 3, hang_up_time: 4s }
  expect reply_order([], [map], [ending], 50).payer is none
  expect reply_order([], [map], [Route { ..ending, is_for_reply: true }], 50).payer == 0
}

test "only the reply that a check-in is waiting behind pays for the wait" {
  behind = Route { ..on_satellite, unanswered: :reply(0) }
  expect reply_order([check_in(0s)], [map], [behind], 50) == ReplyOrder { payer: 0 }
  expect reply_order([check_in(0s)], [each(map, notes)], [behind], 1) == ReplyOrder {}
  ahead = each(Unanswered.reply(1), :reply(none), :work(none))
  expect reply_order([check_in(0s)], [map, notes], [Route { ..behind, unanswered: ahead }], 50)
    == ReplyOrder {}

  // The last of the money couldn't start another call.
  funds = Funds { for_check_ins: 1, for_work: 1, for_replies: 1 }
  own = order_for(0, [check_in(0s)], [behind], funds, 1m)
  expect reply_order_for(0, own, [check_in(0s)], [map], [behind], funds, 1m).payer == 0
}

test "late work that's short of money doesn't stop the keeper from asking" {
  order = reply_order([draft(0s)], [warning], [on_satellite], for_work: 1)
  expect order.turn is not none and order.cargo is none
}

test "late work on a working link doesn't keep money for a quicker one with no signal" {
  crawling = Route { ..mobile, speed: 100, stage: :online(10s), units_bought: 1 }
  routes = [Route { ..satellite, stage: :unusable }, crawling]
  expect reply_order([draft(0s)], [warning], routes, 2, for_work: 2).payer == 0
}

test "late work keeps its money, though a link with no signal would be in time" {
  routes = [no_mobile, satellite]
  expect reply_order([draft(1m)], [warning], routes, 2, for_work: 3.99).payer is none
  expect reply_order([draft(1m)], [warning], routes, 2, for_work: 4.05).payer == 0
}

test "the oldest short urgent reply passes a longer one, which goes on paying" {
  call = Route { ..on_satellite, fetching: 0, is_for_reply: true, paid_for_reply: 0 }
  longer = each(map, ReplyJob { ..map, bytes_left: 1 }, ReplyJob { ..warning, size: 1001 })
  replies = [longer, warning, ReplyJob { is_urgent: true, size: 1, bytes_left: 1 }]
  expect reply_order([], replies, [call]).cargo == 1
  order = reply_order([], replies, [call], 50)
  expect order.cargo == 1 and order.payer == 0
  expect reply_order([], [map, query], [call]).cargo == 0
}

test "a short reply that has passed the buyer pays for a check-in's wait behind it" {
  behind = Route { ..on_satellite, unanswered: :reply(1) }
  expect reply_order([check_in(0s)], [map, warning], [behind], 50) == ReplyOrder { payer: 1 }
  expect reply_order([check_in(0s)], [map, warning], [behind], 0) == ReplyOrder {}
}

// Names each link that would be dialed to ask.
fn askers(
  routes: [Route],
  jobs: [Job] = [],
  replies: [ReplyJob] = [],
  for_replies: Money = 6,
  for_work: Money = 50,
) -> Text {
  funds = Funds { for_check_ins: for_work + 10, for_work, for_replies: min(for_replies, for_work) }
  var found = List<Text>()
  for at, route in routes {
    if dials_to_ask(at, jobs, replies, routes, funds, 1m) { found.push(route.link.name) }
  }

  found.join(", ")
}

fn Route.with_allowance(self, allowance: Size) -> Route {
  Route { ..self, link: Link { ..@link, allowance, check_in_allowance: 1000 } }
}

test "only the cheapest cheap link that's working is dialed to ask, and only one of two alike" {
  expect askers([satellite, mobile, free_wifi]) == "wifi" and askers([mobile, mobile]) == "mobile"
  expect askers([satellite, no_mobile]) == ""

  out_of_order = each(
    Route { ..free_wifi, stage: :unusable },
    Route { ..free_wifi, rests_from_replies: true },
    Route { ..free_wifi, failures: 2 },
    free_wifi.with_allowance(1607),
  )

  expect askers([out_of_order, mobile]) == "mobile"
  expect askers([mobile, each(Route { ..free_wifi, failures: 1 }, free_wifi.with_allowance(1608))])
    == "wifi"
  expect askers([satellite, Route { ..mobile, failures: 9 }]) == "mobile"
}

test "asking takes the replies' money for a call's first units" {
  slow_to_hang_up = Route { ..mobile, hang_up_time: 1m }
  expect askers([mobile], for_replies: 0.05) == "mobile"
    and askers([mobile], for_replies: 0.04) == ""
  expect askers([slow_to_hang_up], for_replies: 0.09) == ""
  expect askers([mobile, free_wifi], for_replies: 0) == "wifi"
}

test "a dial to ask leaves the money that a deadline needs, even one that's queued meanwhile" {
  // Only the satellite has the data for the draft, which costs 2.00 there.
  small = mobile.with_allowance(50_000)
  dialing = Route { ..small, stage: :dialing(1s), units_bought: 1, is_for_reply: true }
  expect askers([dialing, satellite], [draft(48h)], for_work: 2) == "mobile"
  expect askers([dialing, satellite], [draft(48h)], for_work: 1.99) == ""

  // This takes 11.00, which is 1.00 more than the reserve.
  long = Job { ..check_in(6h), bytes_left: 600_000 }
  expect askers([small, satellite], [long], for_work: 1.05) == "mobile"
  expect askers([small, satellite], [long], for_work: 1.04) == ""
}

test "a dial to ask is given up if a deadline comes to need the link's data" {
  (allowance, expected) = each((99_800, "mobile"), (99_500, ""))
  dialing = Route { ..mobile, stage: :dialing(1s), units_bought: 1, is_for_reply: true }
  expect askers([dialing.with_allowance(allowance)], [draft(48h)]) == expected
}

test "nothing is dialed to ask if another link is about to be, and can afford to" {
  small = mobile.with_allowance(50_000)
  expect askers([small, satellite], [Job { ..check_in(0s), bytes_left: 97_000 }]) == ""
  expect askers([small, satellite], replies: [map]) == ""
  expect askers([small, satellite], replies: [notes]) == "mobile"
}
