// Runs a World, which is a cluster whose nodes manage their own lists as README.md tells them to.
// The lists spread with the reports, one hop a second, and the nodes finish joins and leaves by
// themselves. They notice faults at different speeds, and go on working for a while after they're
// told to stop.
//
// Use it to test that a whole deployment ends up well. For a test that scripts the lists, or needs
// exact times, use the Cluster in support/cluster.tests. The same referee checks both.
import splitbrain {
  Answer, Member, Members, Reports, Resolver, Settings, TieBreaker, Voters, Witness,
}
import /src/helpers { all_up, at, names }
import ./support/referee { Referee }

// Each host begins with one node of the same name.
const hosts: List<Text> = ["a1", "a2", "b1", "b2", "c1", "d1"]
const seconds_to_stop = 3

type Host = Int where 0 <= it <= 5
type Lag = Int where 0 <= it <= 5
type Interval = Int where 1 <= it <= 3
type Pause = Int where 0 <= it <= 70

type Mishap =
  | split([Bool; 6])
  | cut(Host, Host)
  | mend(Host, Host)
  | heal
  | crash(Host)
  | toggle_witness

// A node that joins copies the list of its host's latest node, which may have stopped long ago.
type Event = suffer(Mishap) | join(Host) | leave(Host)

type Node {
  resolver: Resolver,
  host: Host,
  lag: Lag,
  members: Members,
  removed: Set<Text> = Set(),
  // The removals that it doesn't pass on.
  kept_private: Set<Text> = Set(),
  // Whom it could hear in each of the last few seconds. Its detector only knows of the oldest.
  history: Deque<Set<Text>> = Deque(),
  // For how many seconds in a row it has really been able to hear each node.
  heard_for: Map<Text, Int> = Map(),
  reports: Reports = Map(),
  reported_at: Map<Text, Int> = Map(),
  reply: Answer? = none,
  // A node that was started again only takes up its old work once it's told to stay.
  has_work: Bool = true,
  stops_at: Int? = none,
}

type World {
  nodes: List<Node>,
  second: Int = 0,
  // The first host of each pair can't hear the second.
  cuts: Set<(Int, Int)> = Set(),
  witness: Witness = Witness.new(),
  // For this many seconds after a link comes up, it carries heartbeats but no news.
  warm_up: Lag = 0,
  // A node only gets news once in this many seconds, and so skips the reports in between.
  news_every: Interval = 1,
  is_witness_up: Bool = true,
  taken_over: Set<Text> = Set(),
  referee: Referee = Referee.new(),
  // If so, a member stays in the list after its work is taken over.
  is_list_fixed: Bool = false,
  // If so, a node that removes a member after a takeover leaves the others to do the same.
  are_takeovers_private: Bool = false,
}

fn World.new(settings: Settings, lags: [Lag]) -> World {
  var nodes = List<Node>()
  for host, id in hosts {
    nodes.push(Node {
      resolver: Resolver.new(id, settings),
      host,
      lag: lags[host],
      members: all_up(hosts.join(" ")),
    })
  }

  World { nodes }
}

fn World.is_running(self, node: Node) -> Bool { node.stops_at.map(end => @second < end) else true }

fn World.hears(self, node: Node, other: Node) -> Bool {
  @is_running(other) and (node.host == other.host or not @cuts.has((node.host, other.host)))
}

fn World.ids_where(self, test: fn(Node) -> Bool) -> Set<Text> {
  var found = Set<Text>()
  for node in @nodes {
    if test(node) { found.add(node.resolver.me) }
  }

  found
}

fn World.running(self) -> Set<Text> { @ids_where(node => @is_running(node)) }

fn World.latest_on(self, host: Host) -> Int {
  @nodes.find_last_where(node => node.host == host) else panic("each host has a node")
}

fn World.suffer(edit self, mishap: Mishap) {
  match mishap {
    :split(is_left) => for host in 0..hosts.size {
      for other in 0..hosts.size {
        if is_left[host] != is_left[other] { @cuts.add((host, other)) }
      }
    }
    :cut(host, other) => _ = @cuts.add((host, other))
    :mend(host, other) => _ = @cuts.swap_remove((host, other))
    :heal => @cuts.clear()
    :crash(host) => for edit node in @nodes {
      if node.host == host { node.stops_at = min(node.stops_at else @second, @second) }
    }
    :toggle_witness => @is_witness_up = not @is_witness_up
  }
}

fn World.join(edit self, host: Host) {
  last = copy @nodes[@latest_on(host)]
  id = "{hosts[host]}.{@nodes.size}"

  // Earlier attempts to join are forgotten, or the cluster would count them all as lost members.
  var members = last.members.filter((_, member) => member.status != :joining)
  members[id] = Member { status: :joining, zone: id.first_bytes(1) }
  resolver = Resolver.new(id, last.resolver.settings)
  @nodes.push(Node { resolver, host, lag: last.lag, members, removed: last.removed })
}

// Starts a stopped node again under the same id. It only remembers the member list.
fn World.restart(edit self, host: Host) {
  last = copy @nodes[host]
  if @is_running(last) { return }
  resolver = Resolver.new(last.resolver.me, last.resolver.settings)
  @nodes[host] = Node { resolver, host, lag: last.lag, members: last.members, has_work: false }
}

// The last member that's up doesn't leave, since nobody would have a vote.
fn World.leave(edit self, host: Host) {
  up = @ids_where(node => @is_running(node) and node.is_up())
  edit node = @nodes[@latest_on(host)]
  if up.size > 1 and up.has(node.resolver.me) { node.members[node.resolver.me].status = :leaving }
}

fn World.undergo(edit self, event: Event) {
  match event {
    :suffer(mishap) => @suffer(mishap)
    :join(host) => @join(host)
    :leave(host) => @leave(host)
  }
}

fn Node.is_up(self) -> Bool { @members.get(@resolver.me)?.status == :up }

fn World.run(edit self, seconds: Int) {
  for _ in 0..seconds {
    before = copy @nodes
    for i, node in before {
      if node.stops_at is not none { continue }
      heard = @ids_where(other => @hears(node, other))
      heard_for = Map.of(heard.keys(), id => (id, (node.heard_for.get(id) else 0) + 1))
      @nodes[i].history.push_back(heard)
      @nodes[i].heard_for = heard_for

      gets_news = node.resolver.verdict is not none and (@second + i) % @news_every == 0

      // A node that has just started hears heartbeats before it gets any reports.
      for peer in before {
        is_warm = @hears(node, peer) and heard_for[peer.resolver.me] > @warm_up
        if gets_news and is_warm { @nodes[i].learn_from(peer) }
      }

      @step(i)
    }

    @referee.end_round(@ids_where(node => @is_running(node) and node.has_work))
    @second += 1
  }
}

fn Node.learn_from(edit self, peer: Node) {
  for id, member in peer.members {
    edit known = @members.get_or_insert(id, member)
    if Int(known.status) < Int(member.status) { known.status = member.status }
  }

  @remove(peer.removed.difference(peer.kept_private))
  for id, second in peer.reported_at {
    if second > (@reported_at.get(id) else -1) {
      @reported_at[id] = second
      @reports[id] = peer.reports[id]
    }
  }
}

fn Node.remove(edit self, ids: Set<Text>) {
  @removed.add_all(ids)
  @members.retain((id, _) => not @removed.has(id))
}

fn World.step(edit self, i: Int) {
  edit node = @nodes[i]
  if node.history.size > node.lag + 1 { _ = node.history.pop_front() }
  unheard = Set.of(node.members.keys()).difference(node.history[0])
  report = node.resolver.report(node.members, unheard, at(@second * 1s))
  node.reports[node.resolver.me] = report
  node.reported_at[node.resolver.me] = @second
  if node.reply.take() is some(answer) { node.resolver.hear_witness(answer) }

  verdict = node.resolver.observe(node.members, node.reports, at(@second * 1s))
  @referee.note_call(node.resolver, at(@second * 1s))
  match verdict.action {
    :stop => node.stops_at = @second + seconds_to_stop
    :ask_witness(request) => if @is_witness_up { node.reply = @witness.answer(request) }
    :stay => node.has_work = true
    :wait => {}
  }

  if verdict.takeover is some(takeover) and takeover.is_due {
    @taken_over.add_all(takeover.from)
    if not @is_list_fixed { node.remove(takeover.from) }
    if @are_takeovers_private { node.kept_private.add_all(takeover.from) }
  }

  if verdict.action == :stay { @advance_members(i) }
}

// Finishes joining and leaving as early as the README allows.
fn World.advance_members(edit self, i: Int) {
  for id, member in copy @nodes[i].members {
    if member.status == :joining and @all_running(node => node.members.has(id)) {
      @nodes[i].members[id].status = :up
    }

    if member.status == :leaving
        and @all_running(node => node.removed.has(id) or node.members.get(id)?.status == :leaving) {
      @nodes[i].remove(names(id))
    }
  }
}

fn World.all_running(self, test: fn(Node) -> Bool) -> Bool {
  @nodes.all(node => not @is_running(node) or test(node))
}

fn World.expect_one_group_at_most(self) {
  for node in @nodes {
    if @is_running(node) {
      listed = Set.of(node.members.keys())
      expect node.resolver.verdict?.reason == :all_reachable
      expect listed == @running()
      expect @ids_where(other => @hears(node, other)).has_all(listed)
    }
  }
}

test "no work is taken from a node that's still doing it, and one group at most is left" (
  voters: Voters,
  tie_breaker: TieBreaker,
  lags: [Lag; 6],
  mishaps: [(Mishap, Pause); 6],
) {
  set_time_limit(120s)
  var world = World.new(Settings { voters, tie_breaker }, lags)
  for (mishap, pause) in mishaps {
    world.suffer(mishap)
    world.run(pause)
  }

  world.run(180)
  world.expect_one_group_at_most()
  expect world.all_running(node => node.is_up())
}

test "work has one owner and one group is left, while members join, leave and come back with new ids" (
  voters: Voters,
  tie_breaker: TieBreaker,
  lags: [Lag; 6],
  events: [(Event, Pause); 10],
) {
  set_time_limit(120s)
  var world = World.new(Settings { voters, tie_breaker }, lags)
  for (event, pause) in events {
    world.undergo(event)
    world.run(pause)
  }

  world.run(180)
  world.expect_one_group_at_most()
}

test "work has one owner and one group is left, in a fixed list whose members come back with old ids" (
  voters: Voters,
  tie_breaker: TieBreaker,
  lags: [Lag; 6],
  mishaps: [(Mishap, Pause, [Bool; 6]); 8],
) {
  set_time_limit(120s)
  var world = World.new(Settings { voters, tie_breaker }, lags)
  world.is_list_fixed = true
  for (mishap, pause, restarts) in mishaps {
    world.suffer(mishap)
    world.run(pause)
    for host in 0..6 {
      if restarts[host] { world.restart(host) }
    }
  }

  world.run(180)
  for node in world.nodes {
    if world.is_running(node) {
      expect node.resolver.verdict?.action == :stay
      expect world.ids_where(other => world.hears(node, other)) == world.running()
    }
  }
}

type Link = sound | broken | flapping
type Spell = Int where 1 <= it <= 12

// For about that many seconds, the flapping links all go down and come up together.
fn World.flap(
  edit self,
  seconds: Int,
  down_for: Spell,
  up_for: Spell,
  link_from: fn(Int, Int) -> Link,
) {
  for _ in 0..seconds.ceil_div(down_for + up_for) {
    for is_down in [true, false] {
      @cuts.clear()
      for speaker in 0..hosts.size {
        for listener in 0..hosts.size {
          link = link_from(speaker, listener)
          if link == :broken or (link == :flapping and is_down) { @cuts.add((listener, speaker)) }
        }
      }

      @run(if is_down { down_for } else { up_for })
    }
  }
}

test "work has one owner and one group is left, while links flap and heartbeats outrun reports" (
  voters: Voters,
  tie_breaker: TieBreaker,
  lags: [Lag; 6],
  warm_up: Lag,
  is_left: [Bool; 6],
  odd_links: [(Host, Host, Link); 2],
  down_for: Spell,
  up_for: Spell,
) {
  set_time_limit(120s)
  for from_left in Link.all {
    var world = World.new(Settings { voters, tie_breaker }, lags)
    world.warm_up = warm_up
    world.run(15)
    world.flap(90, down_for, up_for, (speaker, listener) => {
      if odd_links.first_where(odd => odd.0 == speaker and odd.1 == listener) is some(odd) {
        return odd.2
      }

      if is_left[speaker] == is_left[listener] { return :sound }
      if is_left[speaker] { from_left } else { :flapping }
    })

    world.run(180)
    world.expect_one_group_at_most()
  }
}

test "work has one owner and one group is left, with skipped reports and takeovers not passed on" (
  voters: Voters,
  tie_breaker: TieBreaker,
  lags: [Lag; 6],
  news_every: Interval,
  flapping: (Host, Host),
  up_for: Interval,
  events: [(Event, Pause, Bool); 6],
) {
  set_time_limit(120s)

  // A fault may take 5s to notice, and its news five hops of 3s each.
  settings = Settings { voters, tie_breaker, settle_for: 21s, decide_within: 50s, stop_margin: 25s }
  var world = World.new(settings, lags)
  world.news_every = news_every
  world.are_takeovers_private = true
  world.run(30)
  for (event, pause, is_flapping) in events {
    world.undergo(event)
    for second in 0..pause {
      if is_flapping {
        is_up = second % 6 < up_for
        world.suffer(
          if is_up { :mend(flapping.0, flapping.1) } else { :cut(flapping.0, flapping.1) }
        )
      }

      world.run(1)
    }
  }

  world.run(240)
  world.expect_one_group_at_most()
}

type Glimpse = Int where 1 <= it <= 4

test "no work is taken from a node that starts again while only heartbeats get through to its side" (
  voters: Voters,
  tie_breaker: TieBreaker,
  lags: [Lag; 6],
  far_side: [Host; 3],
  starts_after: Pause,
  down_for: Spell,
  up_for: Glimpse,
) {
  set_time_limit(120s)
  var world = World.new(Settings { voters, tie_breaker }, lags)
  world.is_list_fixed = true
  world.run(15)
  world.warm_up = 5
  for seconds in [Int(starts_after), 70] {
    world.flap(seconds, down_for, up_for, (speaker, listener) => {
      if far_side.has(speaker) == far_side.has(listener) { return :sound }
      if far_side.has(speaker) { :broken } else { :flapping }
    })

    world.suffer(:crash(far_side[0]))
    world.restart(far_side[0])
    world.run(1)
  }
}

test "a node that keeps dropping out and coming back costs the cluster no other node" {
  settings = Settings { voters: each(Voters.all), tie_breaker: each(TieBreaker.all) }
  var world = World.new(settings, [0, 1, 2, 0, 1, 2])
  faulty = each(0..6)
  world.run(15)
  world.flap(90, 3, 8, (speaker, listener) => {
    if speaker == faulty or listener == faulty { :flapping } else { :sound }
  })

  world.run(60)
  expect world.taken_over == names(hosts[faulty])
  expect world.running() == Set.of(hosts).difference(world.taken_over)
}

test "a node that nobody hears does no work, however often it's started again" {
  var world = World.new(Settings {}, [0, 5, 1, 4, 2, 3])
  world.is_list_fixed = true
  world.run(5)
  for host in 0..5 { world.suffer(:cut(host, 5)) }
  for _ in 0..120 {
    world.run(1)
    world.restart(5)
  }

  expect world.taken_over == names("d1") and not world.nodes[5].has_work
}

test "members join and leave a healthy cluster, and nobody else stops" {
  var world = World.new(Settings {}, [0, 5, 1, 4, 2, 3])
  world.run(5)
  world.join(0)
  world.leave(5)
  world.run(120)
  expect world.running() == names("a1 a1.6 a2 b1 b2 c1")
  expect world.all_running(node => node.is_up() and node.members.size == 6)
  expect world.taken_over.is_empty()
}

test "nodes that come back under new ids while they're cut off have no vote, and can join later" {
  var world = World.new(Settings { tie_breaker: each(TieBreaker.all) }, [0, 5, 1, 4, 2, 3])
  world.run(5)
  world.suffer(:split([true, true, true, true, false, false]))
  for _ in 0..4 {
    world.run(30)
    for host in 4..6 { world.join(host) }
  }

  world.run(30)
  expect world.running() == names("a1 a2 b1 b2") and world.taken_over == names("c1 d1")

  world.suffer(:heal)
  world.join(4)
  world.run(120)
  expect world.running() == names("a1 a2 b1 b2 c1.14")
}

test "a side that settles at once waits for a side that never does" {
  var world = World.new(Settings {}, [0, 0, 0, 0, 5, 5])
  world.suffer(:split([true, true, true, true, false, false]))
  world.run(1)
  for _ in 0..5 {
    for mishap in [Mishap.cut(4, 5), Mishap.mend(4, 5)] {
      world.suffer(mishap)
      world.run(7)
    }
  }

  expect world.nodes[4].resolver.verdict?.reason == :deadline_passed
  expect world.taken_over == names("c1 d1")
}

test "halves that ask the witness at the same time get one winner, and none if it's down" {
  var world = World.new(Settings { tie_breaker: :witness }, [0; 6])
  world.is_witness_up = each(true, false)
  world.suffer(:split([true, false, true, false, true, false]))
  world.run(120)
  expect world.running() == names(if world.is_witness_up { "a1 b1 c1" } else { "" })
}

test "a tie that follows a healed one still gets a winner" {
  // The second half is slow to notice, so it hasn't asked by the time that the split heals.
  var world = World.new(Settings { tie_breaker: :witness }, [0, 0, 0, 5, 5, 5])
  world.suffer(:split([true, true, true, false, false, false]))
  world.run(12)
  world.suffer(:heal)
  world.run(60)
  expect world.witness.barred == names("b2 c1 d1")
  expect world.running() == Set.of(hosts)

  world.suffer(:split([true, false, true, false, true, false]))
  world.run(120)
  expect world.running() == names("a1 b1 c1")
  expect world.taken_over == names("a2 b2 d1")
}

test "a cluster that removes its lost members can go on shrinking" {
  var world = World.new(Settings {}, [0, 5, 1, 4, 2, 3])
  for host in reverse 1..6 {
    world.suffer(:crash(host))
    world.run(90)
  }

  expect world.running() == names("a1") and world.taken_over == names("a2 b1 b2 c1 d1")
}
