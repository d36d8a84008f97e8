// A small cluster whose reports can be late, and whose nodes can crash and start again under their
// old ids. Each node makes a report and is called once a second, counting from when it started.
// Detectors notice a node 3 s after it stops, and the list never changes.
import splitbrain { Action, Members, Report, Reports, Resolver, Settings, Verdict, Witness }
import /src/helpers { all_up, at, names }
import ./support/links { Links, both_ways, one_way }
import ./support/referee { Referee }

pub data Machine {
  resolver: Resolver,
  started_at: Duration,
  next_call: Duration,
  // A node that has started again only takes up its old work once it's told to stay.
  has_work: Bool = true,
  stopped_at: Duration? = none,
  reports: Reports = Map(),
  // The reports that it has, and those that it would have if none were late.
  got: Numbers = Map(),
  could_get: Numbers = Map(),
}

// For each node, the position of one of its reports in `Fleet.made`.
type Numbers = Map<Text, Int>

// How things were at a time when some node was called.
type Round { time: Duration, down: Links, could_get: Map<Text, Numbers> }

pub data Call { time: Duration, id: Text, verdict: Verdict }

pub data Fleet {
  members: Members,
  machines: Map<Text, Machine> = Map(),
  witness: Witness = Witness.new(),
  // Every call before this time has been made.
  now: Duration,
  down: Links = Set(),
  // How long the second node's reports take to get to the first, by whichever links are up.
  late: Map<(Text, Text), Duration> = Map(),
  // How long each node's detector takes to notice a link.
  lags: Map<Text, Duration> = Map(),
  // How long a node that has just started hears nobody.
  warm_up: Duration = 0s,
  // How long a node goes on working after it's told to stop.
  time_to_stop: Duration = 0s,
  // These nodes start again that long after they've stopped as they were told to.
  restart_after: Map<Text, Duration> = Map(),
  referee: Referee = Referee.new(),
  made: List<Report> = [],
  rounds: List<Round> = [],
  // The calls from 0 s on.
  calls: List<Call> = [],
}

// It has been healthy for 20 s when the clock starts, or longer if it's slow to settle. Some nodes
// may be called between the seconds.
pub fn Fleet.new(ids: Str, settings: Settings = Settings {}, phases: [Duration] = []) -> Fleet {
  var fleet = Fleet { members: all_up(ids), now: -10s - settings.settle_for }
  for i, id in names(ids).keys() {
    fleet.machines[id] = Machine {
      resolver: Resolver.new(id, settings),
      started_at: fleet.now,
      next_call: fleet.now + (phases.get(i) else 0s),
    }
  }

  fleet.run_until(0s)
  expect fleet.members.all((id, _) => fleet.verdict(id).action == :stay)
  fleet.calls.clear()
  fleet
}

pub fn Fleet.crash(edit self, id: Str) {
  edit machine = @machines[id]
  machine.stopped_at = min(machine.stopped_at else @now, @now)
}

pub fn Fleet.start_again(edit self, id: Str) {
  resolver = Resolver.new(id, @machines[id].resolver.settings)
  @machines[id] = Machine { resolver, started_at: @now, next_call: @now, has_work: false }
}

pub fn Fleet.delay(edit self, links: Links, lateness: Duration) {
  for link in links { @late[link] = lateness }
}

// Makes the calls that come before `end`.
pub fn Fleet.run_until(edit self, end: Duration) {
  while @next_event() is some(time) and time < end {
    @now = time
    for id in @members.keys() {
      if @restart_time(id) == time { @start_again(id) }
    }

    @make_calls()
  }

  @now = end
}

fn Fleet.restart_time(self, id: Str) -> Duration? {
  machine = @machines[id]
  if machine.resolver.verdict?.action != :stop { return none }
  (try machine.stopped_at) + (try @restart_after.get(id))
}

fn Fleet.next_event(self) -> Duration? {
  times = @machines.filter_map((id, machine) => {
    if machine.stopped_at is none { some(machine.next_call) } else { @restart_time(id) }
  })

  times.min()
}

fn Fleet.is_running(self, id: Str, time: Duration) -> Bool {
  @machines[id].stopped_at.map(stop => time < stop) else true
}

fn Fleet.round_at(self, time: Duration) -> read Round? {
  @rounds.last_where(round => round.time <= time)
}

fn Fleet.make_calls(edit self) {
  due = @members.keys().filter(id => {
    @machines[id].stopped_at is none and @machines[id].next_call == @now
  })

  running = Set.of(@members.keys()).filter(id => @is_running(id, @now))
  for id in due { @make_report(id) }
  @spread()
  could_get = Map.of(@members.keys(), id => (id, @machines[id].could_get))
  @rounds.push(Round { time: @now, down: @down, could_get })
  for id in due {
    @deliver(id)
    @call(id)
  }

  @referee.end_round(running.filter(id => @machines[id].has_work))
}

fn Fleet.make_report(edit self, id: Str) {
  down = if @lags.get(id) is some(lag) and lag > 0s {
    @round_at(@now - lag)?.down else Links()
  } else {
    @down
  }

  is_cold = @now < @machines[id].started_at + @warm_up
  unheard = Set.of(@members.keys()).filter(other => {
    other != id and (is_cold or down.has((id, other)) or not @is_running(other, @now - 3s))
  })

  edit machine = @machines[id]
  report = machine.resolver.report(@members, unheard, at(@now))
  expect not unheard.any(other => report.hears(other))
  machine.could_get[id] = @made.size
  @made.push(report)
}

fn Fleet.spread(edit self) {
  running = @members.keys().filter(id => @is_running(id, @now)).join(" ")
  up = one_way(running, running).difference(@down)
  var has_news = true
  while has_news {
    has_news = false
    for (listener, speaker) in up {
      if @machines.edit_two(listener, speaker, (one, other) => one.could_learn_from(other)) {
        has_news = true
      }
    }
  }
}

// Returns whether any of the other's reports was news.
fn Machine.could_learn_from(edit self, other: Machine) -> Bool {
  var has_news = false
  for id, number in other.could_get {
    if number > (@could_get.get(id) else -1) {
      @could_get[id] = number
      has_news = true
    }
  }

  has_news
}

fn Fleet.deliver(edit self, id: Str) {
  for speaker in @members.keys() {
    round = @round_at(@now - (@late.get((id, speaker)) else 0s)) else continue
    number = round.could_get[id].get(speaker) else continue
    edit machine = @machines[id]
    if round.time >= machine.started_at and number > (machine.got.get(speaker) else -1) {
      machine.got[speaker] = number
      machine.reports[speaker] = @made[number]
    }
  }
}

fn Fleet.call(edit self, id: Str) {
  edit machine = @machines[id]
  verdict = machine.resolver.observe(@members, machine.reports, at(@now))
  match verdict.action {
    :stay => machine.has_work = true
    :stop => machine.stopped_at = @now + @time_to_stop
    :ask_witness(request) => machine.resolver.hear_witness(@witness.answer(request))
    :wait => {}
  }

  machine.next_call = @now + 1s
  @referee.note_call(machine.resolver, at(@now))
  @calls.push(Call { time: @now, id, verdict })
}

pub fn Fleet.verdict(self, id: Str) -> Verdict {
  @machines[id].resolver.verdict else panic("the node has been called")
}

// When any of these nodes was told that.
pub fn Fleet.times_told(self, ids: Str, action: Action) -> List<Duration> {
  nodes = names(ids)
  @calls.filter(call => nodes.has(call.id) and call.verdict.action == action).map(call => call.time)
}

pub fn Fleet.first_takeover(self) -> Duration? {
  @calls.first_where(call => call.verdict.takeover?.is_due == true)?.time
}

pub fn Fleet.expect_all_well(self) {
  for id, _ in @members {
    expect "{@verdict(id)}" == "stay: no link is reported broken"
  }
}

test "a node learns of a broken link as late as its reports are" {
  var fleet = Fleet("a b c")
  fleet.delay(one_way("a", "b c"), 4s)
  fleet.down = both_ways("b", "c")
  fleet.run_until(5s)
  expect fleet.times_told("b", :wait).first() == 0s and fleet.times_told("a", :wait) == [4s]
}

test "after one crash, the others stay as soon as the node is back, and it does when it has settled" {
  var fleet = Fleet("a b c d e")
  fleet.crash("e")
  fleet.run_until(4s)
  fleet.start_again("e")
  fleet.run_until(70s)
  expect fleet.times_told("a b c d", :wait) == [3s, 3s, 3s, 3s]
  expect fleet.times_told("e", :stay).first() == 14s
  expect fleet.calls.all(call => {
    call.verdict.action == :wait or call.verdict.reason == :all_reachable
  })
}
