// The simulated cluster to use for a new test. The test scripts what happens to it: links break,
// reports are late or skipped, lists change, and nodes crash or start again. Each node makes a
// report and is called once a second, counting from when it started, and the referee checks every
// round.
//
// The only other is the World in timeline.tests, whose nodes manage their own lists.
import splitbrain {
  Action, Member, Members, Report, Reports, Resolver, Settings, Status, Takeover, Verdict, Witness,
}
import /src/helpers { all_up, at, names }
import ./links { Links, both_ways, one_way, only_if }
import ./referee { Referee }

pub data Node {
  resolver: Resolver,
  members: Members,
  started_at: Duration,
  next_call: Duration,
  // A node that has started again only takes up its old work once it's told to stay.
  has_work: Bool = true,
  stopped_at: Duration? = none,
  reports: Reports = Map(),
  // The reports that it has, and those that it would have if none were late.
  got: Numbers = Map(),
  could_get: Numbers = Map(),
}

// For each node, the position of one of its reports in `Cluster.made`.
type Numbers = Map<Text, Int>

// How things were at a time when some node was called.
type Round { time: Duration, unheard: Links, could_get: Map<Text, Numbers> }

pub data Call { time: Duration, id: Text, verdict: Verdict }

pub data Cluster {
  settings: Settings,
  nodes: Map<Text, Node> = Map(),
  witness: Witness = Witness.new(),
  // Every call before this time has been made.
  now: Duration,
  // These links carry nothing.
  down: Links = Set(),
  // These carry heartbeats, but no reports.
  muffled: Links = Set(),
  // These carry reports, but no heartbeats.
  faint: Links = Set(),
  // Reports take a second to cross each of these.
  slow: Links = Set(),
  // How long the second node's reports take to get to the first, by whichever links are up.
  late: Map<(Text, Text), Duration> = Map(),
  // The first node of each pair doesn't get the second's reports, by any links.
  skips: Links = Set(),
  // How long each node's detector takes to notice a link.
  lags: Map<Text, Duration> = Map(),
  // How long every detector takes to notice that a node has stopped.
  time_to_notice: Duration = 3s,
  // How long a node that has just started hears nobody.
  warm_up: Duration = 0s,
  // How long a node goes on working after it's told to stop.
  time_to_stop: Duration = 0s,
  // These nodes start again that long after they've stopped as they were told to.
  restart_after: Map<Text, Duration> = Map(),
  // If so, a node removes members from its own list when their takeover is due.
  removes_taken_over: Bool = false,
  referee: Referee = Referee.new(),
  made: List<Report> = [],
  rounds: List<Round> = [],
  // The calls from 0 s on.
  calls: List<Call> = [],
}

// It has been healthy for 20 s when the clock starts, or longer if it's slow to settle. The dead
// are unheard from then on. With `phases`, nodes are called that long after each second.
pub fn Cluster.new(
  ids: Str,
  settings: Settings = Settings {},
  dead: Str = "",
  phases: [Duration] = [],
) -> Cluster {
  var cluster = Cluster { settings, now: -10s - settings.settle_for }
  for i, id in names(ids).keys() {
    cluster.start(id, all_up(ids))
    cluster.nodes[id].next_call += phases.get(i) else 0s
  }

  cluster.run_until(0s)
  expect cluster.told_to(:stay) == names(ids)
  for id in names(dead) { cluster.nodes[id].stopped_at = -3s }
  cluster.calls.clear()
  cluster
}

pub fn Cluster.start(edit self, id: Str, members: Members) {
  resolver = Resolver.new(id, @settings)
  @nodes[id] = Node { resolver, members, started_at: @now, next_call: @now }
}

pub fn Cluster.crash(edit self, id: Str) {
  edit node = @nodes[id]
  node.stopped_at = min(node.stopped_at else @now, @now)
}

// The node has a new resolver, its old id and its old list.
pub fn Cluster.start_again(edit self, id: Str) {
  @start(id, copy @nodes[id].members)
  @nodes[id].has_work = false
}

// Gives the member that status in every node's list, and lists it where it's missing.
pub fn Cluster.mark(edit self, id: Str, status: Status) {
  for _, edit node in @nodes { node.members.get_or_insert(id, Member {}).status = status }
}

// Takes the member out of every node's list.
pub fn Cluster.remove(edit self, id: Str) {
  for _, edit node in @nodes { node.members.swap_remove(id) }
}

// Every node lists the joiner, which starts with the first node's list.
pub fn Cluster.add_joiner(edit self, id: Str) {
  @mark(id, :joining)
  @start(id, copy @nodes[@nodes.keys()[0]].members)
}

pub fn Cluster.delay(edit self, links: Links, lateness: Duration) {
  for link in links { @late[link] = lateness }
}

// Makes the calls that come before `end`.
pub fn Cluster.run_until(edit self, end: Duration) {
  while @next_event() is some(time) and time < end {
    @now = time
    for id in @nodes.keys() {
      if @restart_time(id) == time { @start_again(id) }
    }

    @make_calls()
  }

  @now = end
}

pub fn Cluster.run_for(edit self, time: Duration) { @run_until(@now + time) }

// Makes the calls up to and including those of second `end`.
pub fn Cluster.run_to(edit self, end: Int) { @run_until((end + 1) * 1s) }

// The same, with the links down that `down_at` gives for each second.
pub fn Cluster.run_with(edit self, end: Int, down_at: fn(Int) -> Links) {
  for second in @now.seconds()..=end {
    @down = down_at(second)
    @run_to(second)
  }
}

// Runs from 0 s to `end`, with the links down in the seconds that `is_down` picks. Returns the
// cluster as it was after each second's calls.
pub fn Cluster.flap(take self, links: Links, end: Int, is_down: fn(Int) -> Bool) -> List<Cluster> {
  var cluster = self, history = List<Cluster>()
  for second in 0..=end {
    cluster.down = only_if(is_down(second), links)
    cluster.run_to(second)
    history.push(cluster)
  }

  history
}

fn Cluster.restart_time(self, id: Str) -> Duration? {
  node = @nodes[id]
  if node.resolver.verdict?.action != :stop { return none }
  (try node.stopped_at) + (try @restart_after.get(id))
}

fn Cluster.next_event(self) -> Duration? {
  times = @nodes.filter_map((id, node) => {
    if node.stopped_at is none { some(node.next_call) } else { @restart_time(id) }
  })

  times.min()
}

fn Cluster.is_running(self, id: Str, time: Duration) -> Bool {
  @nodes[id].stopped_at.map(stop => time < stop) else true
}

pub fn Cluster.running(self) -> Set<Text> {
  Set.of(@nodes.keys()).filter(id => @is_running(id, @now))
}

fn Cluster.round_at(self, time: Duration) -> read Round? {
  @rounds.last_where(round => round.time <= time)
}

fn Cluster.make_calls(edit self) {
  due = @nodes.keys().filter(id => {
    @nodes[id].stopped_at is none and @nodes[id].next_call == @now
  })

  running = @running()
  for id in due { @make_report(id) }
  @spread()
  could_get = Map.of(@nodes.keys(), id => (id, @nodes[id].could_get))
  @rounds.push(Round { time: @now, unheard: @down.union(@faint), could_get })
  for id in due {
    @deliver(id)
    @call(id)
  }

  @referee.end_round(running.filter(id => @nodes[id].has_work))
}

fn Cluster.make_report(edit self, id: Str) {
  broken = if @lags.get(id) is some(lag) and lag > 0s {
    @round_at(@now - lag)?.unheard else Links()
  } else {
    @down.union(@faint)
  }

  is_cold = @now < @nodes[id].started_at + @warm_up
  unheard = Set.of(@nodes[id].members.keys()).filter(other => {
    other != id
      and (is_cold or broken.has((id, other)) or not @is_running(other, @now - @time_to_notice))
  })

  edit node = @nodes[id]
  report = node.resolver.report(node.members, unheard, at(@now))
  expect not unheard.any(other => report.hears(other))
  node.could_get[id] = @made.size
  @made.push(report)
}

fn Cluster.spread(edit self) {
  running = @running().keys().join(" ")
  up = one_way(running, running).difference(@down).difference(@muffled)
  for (listener, speaker) in up.intersection(@slow) {
    earlier = @round_at(@now - 1s)?.could_get.get(speaker) else continue
    _ = @nodes[listener].could_learn(earlier)
  }

  prompt = up.difference(@slow)
  var has_news = true
  while has_news {
    has_news = false
    for (listener, speaker) in prompt {
      if @nodes.edit_two(listener, speaker, (one, other) => one.could_learn(other.could_get)) {
        has_news = true
      }
    }
  }
}

// Returns whether any of these reports was news.
fn Node.could_learn(edit self, reports: Numbers) -> Bool {
  var has_news = false
  for id, number in reports {
    if number > (@could_get.get(id) else -1) {
      @could_get[id] = number
      has_news = true
    }
  }

  has_news
}

fn Cluster.deliver(edit self, id: Str) {
  for speaker in @nodes.keys() {
    if @skips.has((id, speaker)) { continue }
    round = @round_at(@now - (@late.get((id, speaker)) else 0s)) else continue
    number = round.could_get.get(id)?.get(speaker) else continue
    edit node = @nodes[id]
    if round.time >= node.started_at and number > (node.got.get(speaker) else -1) {
      node.got[speaker] = number
      node.reports[speaker] = @made[number]
    }
  }
}

fn Cluster.call(edit self, id: Str) {
  edit node = @nodes[id]
  verdict = node.resolver.observe(node.members, node.reports, at(@now))
  match verdict.action {
    :stay => node.has_work = true
    :stop => node.stopped_at = @now + @time_to_stop
    :ask_witness(request) => node.resolver.hear_witness(@witness.answer(request))
    :wait => {}
  }

  if @removes_taken_over and verdict.takeover is some(takeover) and takeover.is_due {
    node.members.retain((member, _) => not takeover.from.has(member))
  }

  node.next_call = @now + 1s
  @referee.note_call(node.resolver, at(@now))
  @calls.push(Call { time: @now, id, verdict })
}

pub fn Cluster.verdict(self, id: Str) -> Verdict {
  @nodes[id].resolver.verdict else panic("the node has been called")
}

// The nodes whose latest verdict is that, but for any that have crashed.
pub fn Cluster.told_to(self, action: Action) -> Set<Text> {
  ids = if action == :stop { Set.of(@nodes.keys()) } else { @running() }
  ids.filter(id => @verdict(id).action == action)
}

// When any of these nodes was told that.
pub fn Cluster.times_told(self, ids: Str, action: Action) -> List<Duration> {
  nodes = names(ids)
  @calls.filter(call => nodes.has(call.id) and call.verdict.action == action).map(call => call.time)
}

pub fn Cluster.first_takeover(self) -> Duration? {
  @calls.first_where(call => call.verdict.takeover?.is_due == true)?.time
}

pub fn Cluster.expect_line(self, ids: Str, line: Str) {
  for id in names(ids) { expect "{@verdict(id)}" == line }
}

pub fn Cluster.expect_all_well(self) {
  @expect_line(@nodes.keys().join(" "), "stay: no link is reported broken")
}

// These nodes stay, with a takeover that isn't due yet.
pub fn Cluster.expect_takeover(self, ids: Str, from: Str, due_at: Duration) {
  for id in names(ids) {
    expect @verdict(id).action == :stay
    expect @verdict(id).takeover == Takeover { from: names(from), at: at(due_at), is_due: false }
  }
}

// Just these nodes have stopped since the clock started, and all at that second.
pub fn Cluster.expect_stopped(self, ids: Str, second: Int) {
  stopped = @nodes.filter((_, node) => node.stopped_at is some(stop) and stop >= 0s)
  expect Set.of(stopped.keys()) == names(ids)
  expect stopped.all((_, node) => node.stopped_at == second * 1s)
}

test "a node learns of a broken link as late as its reports are" {
  var cluster = Cluster("a b c")
  cluster.delay(one_way("a", "b c"), 4s)
  cluster.down = both_ways("b", "c")
  cluster.run_until(5s)
  expect cluster.times_told("b", :wait).first() == 0s and cluster.times_told("a", :wait) == [4s]
}

test "after one crash, the others stay as soon as the node is back, and it does when it has settled" {
  var cluster = Cluster("a b c d e")
  cluster.crash("e")
  cluster.run_until(4s)
  cluster.start_again("e")
  cluster.run_until(70s)
  expect cluster.times_told("a b c d", :wait) == [3s, 3s, 3s, 3s]
  expect cluster.times_told("e", :stay).first() == 14s
  expect cluster.calls.all(call => {
    call.verdict.action == :wait or call.verdict.reason == :all_reachable
  })
}
