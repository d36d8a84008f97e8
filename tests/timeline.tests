// Runs a whole cluster second by second while its network changes. Nodes notice faults at different
// speeds, news spreads one hop a second, and a node goes on working for a while after it's told to
// stop.
import splitbrain { Answer, Members, Reports, Resolver, Settings, TieBreaker, Voters, Witness }
import /src/helpers { all_up, at, names }

const ids: List<Text> = ["a1", "a2", "b1", "b2", "c1", "d1"]
const seconds_to_stop = 3

type Index = Int where 0 <= it <= 5
type Lag = Int where 0 <= it <= 5
type Pause = Int where 0 <= it <= 70

type Fault =
  | split([Bool; 6])
  | cut(Index, Index)
  | mend(Index, Index)
  | heal
  | crash(Index)
  | toggle_witness

type Node {
  resolver: Resolver,
  lag: Lag,
  members: Members,
  reports: Reports = Map(),
  reported_at: Map<Text, Int> = Map(),
  reply: Answer? = none,
  stops_at: Int? = none,
}

type World {
  nodes: List<Node>,
  second: Int = 0,
  // The first of each pair can't hear the second.
  cuts: Set<(Int, Int)> = Set(),
  // For each second so far, whom each node couldn't hear.
  history: List<List<Set<Text>>> = [],
  witness: Witness = Witness.new(),
  is_witness_up: Bool = true,
  taken_over: Set<Text> = Set(),
}

fn World.new(settings: Settings, lags: [Lag]) -> World {
  var nodes = List<Node>()
  for i, id in ids {
    nodes.push(Node {
      resolver: Resolver.new(id, settings),
      lag: lags[i],
      members: all_up(ids.join(" ")),
    })
  }

  World { nodes }
}

fn World.is_working(self, i: Int) -> Bool { @nodes[i].stops_at.map(end => @second < end) else true }

fn World.hears(self, i: Int, other: Int) -> Bool {
  i == other or (@is_working(other) and not @cuts.has((i, other)))
}

fn World.ids_where(self, test: fn(Int) -> Bool) -> Set<Text> {
  var found = Set<Text>()
  for i, id in ids {
    if test(i) { found.add(id) }
  }

  found
}

fn World.suffer(edit self, fault: Fault) {
  match fault {
    :split(is_left) => for i in 0..ids.size {
      for other in 0..ids.size {
        if is_left[i] != is_left[other] { @cuts.add((i, other)) }
      }
    }
    :cut(i, other) => _ = @cuts.add((i, other))
    :mend(i, other) => _ = @cuts.swap_remove((i, other))
    :heal => @cuts.clear()
    :crash(i) => if @is_working(i) { @nodes[i].stops_at = @second }
    :toggle_witness => @is_witness_up = not @is_witness_up
  }
}

fn World.run(edit self, seconds: Int) {
  for _ in 0..seconds {
    @history.push(List.filled_by(ids.size, i => @ids_where(other => not @hears(i, other))))
    before = copy @nodes
    for i in 0..ids.size {
      if @nodes[i].stops_at is not none { continue }
      for other, peer in before {
        if @hears(i, other) { @nodes[i].learn_from(peer) }
      }

      @step(i)
    }

    @second += 1
  }
}

fn Node.learn_from(edit self, peer: Node) {
  @members.retain((id, _) => peer.members.has(id))
  for id, second in peer.reported_at {
    if second > (@reported_at.get(id) else -1) {
      @reported_at[id] = second
      @reports[id] = peer.reports[id]
    }
  }
}

fn World.step(edit self, i: Int) {
  working = @ids_where(other => @is_working(other))
  edit node = @nodes[i]
  node.reports[ids[i]] = @history[max(@second - node.lag, 0)][i]
  node.reported_at[ids[i]] = @second
  if node.reply.take() is some(answer) { node.resolver.hear_witness(answer) }

  verdict = node.resolver.observe(node.members, node.reports, at(@second * 1s))
  match verdict.action {
    :stop => node.stops_at = @second + seconds_to_stop
    :ask_witness(request) => if @is_witness_up { node.reply = @witness.answer(request) }
    :stay | :wait => {}
  }

  if verdict.takeover is some(takeover) and takeover.is_due {
    expect not takeover.from.has_any(working)
    @taken_over.add_all(takeover.from)
    node.members.retain((id, _) => not takeover.from.has(id))
  }
}

test "no work is taken from a node that's still doing it, and one group at most is left" (
  voters: Voters,
  tie_breaker: TieBreaker,
  lags: [Lag; 6],
  faults: [(Fault, Pause); 6],
) {
  var world = World.new(Settings { voters, tie_breaker }, lags)
  for (fault, pause) in faults {
    world.suffer(fault)
    world.run(pause)
  }

  world.run(180)
  for i, node in world.nodes {
    if world.is_working(i) {
      expect node.resolver.verdict?.reason == :all_reachable
      expect world.ids_where(other => world.hears(i, other))
        == world.ids_where(other => world.is_working(other))
    }
  }
}

test "a side that settles at once waits for a side that never does" {
  var world = World.new(Settings {}, [0, 0, 0, 0, 5, 5])
  world.suffer(:split([true, true, true, true, false, false]))
  world.run(1)
  for _ in 0..5 {
    for fault in [Fault.cut(4, 5), Fault.mend(4, 5)] {
      world.suffer(fault)
      world.run(7)
    }
  }

  expect world.nodes[4].resolver.verdict?.reason == :deadline_passed
  expect world.taken_over == names("c1 d1")
}

test "halves that ask the witness at the same time get one winner, and none if it's down" {
  var world = World.new(Settings { tie_breaker: :witness }, [0; 6])
  world.is_witness_up = each(true, false)
  world.suffer(:split([true, false, true, false, true, false]))
  world.run(120)
  expect world.ids_where(i => world.is_working(i))
    == names(if world.is_witness_up { "a1 b1 c1" } else { "" })
}

test "a tie that follows a healed one still gets a winner" {
  // The second half is slow to notice, so it hasn't asked by the time that the split heals.
  var world = World.new(Settings { tie_breaker: :witness }, [0, 0, 0, 5, 5, 5])
  world.suffer(:split([true, true, true, false, false, false]))
  world.run(12)
  world.suffer(:heal)
  world.run(60)
  expect world.witness.barred == names("b2 c1 d1")
  expect world.ids_where(i => world.is_working(i)) == Set.of(ids)

  world.suffer(:split([true, false, true, false, true, false]))
  world.run(120)
  expect world.ids_where(i => world.is_working(i)) == names("a1 b1 c1")
  expect world.taken_over == names("a2 b2 d1")
}

test "a cluster that removes its lost members can go on shrinking" {
  var world = World.new(Settings {}, [0, 5, 1, 4, 2, 3])
  for i in reverse 1..6 {
    world.suffer(:crash(i))
    world.run(90)
  }

  expect world.is_working(0) and world.taken_over == names("a2 b1 b2 c1 d1")
}
