// A small cluster whose links can be broken. Every second, each node makes a report, the reports
// get wherever the links that are really up lead, and then each node is called. Detectors notice a
// link at once, and a node 3 s after it stops. Every node has the same list.
import splitbrain { Action, Members, Reports, Resolver, Settings, Takeover, Verdict, Witness }
import /src/helpers { all_up, at, names }
import ./support/links { Links, one_way }
import ./support/referee { Referee }

pub data Node { resolver: Resolver, reports: Reports = Map(), reported_at: Map<Text, Int> = Map() }

pub data Cluster {
  members: Members,
  nodes: Map<Text, Node>,
  witness: Witness = Witness.new(),
  // When the next round of calls is made.
  second: Int = -20,
  down: Links = Set(),
  // Reports take a second to cross these.
  slow: Links = Set(),
  // These carry heartbeats, but no reports.
  muffled: Links = Set(),
  referee: Referee = Referee.new(),
  stopped_at: Map<Text, Int> = Map(),
}

// It has been healthy for 20 s when the clock starts. The dead are unheard from then on.
pub fn Cluster.new(ids: Str, settings: Settings = Settings {}, dead: Str = "") -> Cluster {
  members = all_up(ids)
  nodes = Map.of(members.keys(), id => (id, Node { resolver: Resolver.new(id, settings) }))
  var cluster = Cluster { members, nodes }
  while cluster.second < 0 { cluster.tick() }
  expect cluster.told_to(:stay) == names(ids)
  for id in names(dead) { cluster.stopped_at[id] = -3 }
  cluster
}

pub fn Cluster.running(self) -> Set<Text> {
  Set.of(@members.keys()).filter(id => not @stopped_at.has(id))
}

pub fn Cluster.verdict(self, id: Str) -> Verdict {
  @nodes[id].resolver.verdict else panic("each node has been called")
}

pub fn Cluster.told_to(self, action: Action) -> Set<Text> {
  @running().filter(id => @verdict(id).action == action)
}

// Returns whether any of the peer's reports was news.
fn Node.learn_from(edit self, peer: Node) -> Bool {
  news =
    peer.reported_at.filter((id, second) => @reported_at.get(id).map(t => t < second) else true)
  for id, second in news {
    @reported_at[id] = second
    @reports[id] = peer.reports[id]
  }

  not news.is_empty()
}

fn Cluster.make_report(edit self, id: Str) {
  unheard = Set.of(@members.keys()).filter(other => {
    @down.has((id, other)) or (@stopped_at.get(other) is some(stop) and @second >= stop + 3)
  })

  edit node = @nodes[id]
  report = node.resolver.report(@members, unheard, at(@second * 1s))
  expect not unheard.any(other => report.hears(other))
  node.reports[id] = report
  node.reported_at[id] = @second
}

fn Cluster.spread(edit self, links: Links) {
  var has_news = true
  while has_news {
    has_news = false
    for (listener, speaker) in links {
      if @nodes.edit_two(listener, speaker, (node, peer) => node.learn_from(peer)) {
        has_news = true
      }
    }
  }
}

pub fn Cluster.tick(edit self) {
  running = @running()
  ids = running.keys().join(" ")
  up = one_way(ids, ids).difference(@down).difference(@muffled)
  before = copy @nodes
  for (listener, speaker) in up.intersection(@slow) {
    _ = @nodes[listener].learn_from(before[speaker])
  }

  for id in running { @make_report(id) }
  @spread(up.difference(@slow))
  for id in running {
    edit node = @nodes[id]
    verdict = node.resolver.observe(@members, node.reports, at(@second * 1s))
    match verdict.action {
      :stop => @stopped_at[id] = @second
      :ask_witness(request) => node.resolver.hear_witness(@witness.answer(request))
      :stay | :wait => {}
    }

    @referee.note_call(node.resolver, at(@second * 1s))
  }

  @referee.end_round(running)
  @second += 1
}

// Runs from 0 s to `end`, with the links down in the seconds that `is_down` picks. Returns the
// cluster as it was after each second's calls.
pub fn Cluster.flap(take self, links: Links, end: Int, is_down: fn(Int) -> Bool) -> List<Cluster> {
  var cluster = self, history = List<Cluster>()
  for second in 0..=end {
    cluster.down = if is_down(second) { links } else { Set() }
    cluster.tick()
    history.push(cluster)
  }

  history
}

pub fn Cluster.expect_line(self, ids: Str, line: Str) {
  for id in names(ids) { expect "{@verdict(id)}" == line }
}

pub fn Cluster.expect_takeover(self, ids: Str, from: Str, due_at: Duration) {
  for id in names(ids) {
    expect @verdict(id).action == :stay
    expect @verdict(id).takeover == Takeover { from: names(from), at: at(due_at), is_due: false }
  }
}

// Just these nodes have stopped since the clock started, and all at that second.
pub fn Cluster.expect_stopped(self, ids: Str, second: Int) {
  expect @stopped_at.filter((_, stop) => stop >= 0) == Map.of(names(ids).keys(), id => (id, second))
}
