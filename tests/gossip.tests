// Follows small clusters whose nodes skip reports, or have different lists. Every second, each
// node makes a report, the reports get around, and then each node is called.
import splitbrain { Action, Member, Members, Reports, Resolver, Status, Takeover, Verdict }
import /src/helpers { all_up, at, names }
import ./support/referee { Referee }

type Node { resolver: Resolver, members: Members, reports: Reports = Map() }

type Cluster {
  // The nodes that are running. One that's told to stop falls silent at once.
  nodes: Map<Text, Node> = Map(),
  verdicts: Map<Text, Verdict> = Map(),
  // When the next round of calls is made.
  second: Int = -20,
  // The first node of each pair can't hear the second.
  cuts: Set<(Text, Text)> = Set(),
  // The first node of each pair doesn't get the reports that the second makes.
  skips: Set<(Text, Text)> = Set(),
  referee: Referee = Referee.new(),
}

// It has been healthy for 20 s when the clock starts.
fn Cluster.new(ids: Str) -> Cluster {
  var cluster = Cluster {}
  for id in names(ids) { cluster.start(id, all_up(ids)) }
  cluster.run_to(-1)
  expect cluster.told_to(:stay) == names(ids)
  cluster
}

fn Cluster.start(edit self, id: Str, members: Members) {
  @nodes[id] = Node { resolver: Resolver.new(id), members }
}

fn Cluster.crash(edit self, id: Str) {
  @nodes.swap_remove(id)
  @verdicts.swap_remove(id)
}

// In "a b, c a", the pairs are a and b, and c and a.
fn pairs(text: Str) -> Set<(Text, Text)> {
  Set.of(text.split(',').filter_map(pair => {
    [first, second] = pair.words().list() else return none
    some((Text(first), Text(second)))
  }))
}

fn Cluster.told_to(self, action: Action) -> Set<Text> {
  Set.of(@verdicts.keys().filter(id => @verdicts[id].action == action))
}

// The last calls are made at `end`.
fn Cluster.run_to(edit self, end: Int) {
  while @second <= end {
    now = at(@second * 1s)
    running = Set.of(@nodes.keys())
    for id in running {
      heard = running.filter(other => not @cuts.has((id, other)))
      members = copy @nodes[id].members
      report = @nodes[id].resolver.report(members, Set.of(members.keys()).difference(heard), now)
      for listener in running {
        if not @skips.has((listener, id)) { @nodes[listener].reports[id] = report }
      }
    }

    for id, edit node in @nodes {
      verdict = node.resolver.observe(node.members, node.reports, now)
      if verdict.takeover is some(takeover) and takeover.is_due {
        node.members.retain((member, _) => not takeover.from.has(member))
      }

      @verdicts[id] = verdict
      @referee.note_call(node.resolver, now)
    }

    @referee.end_round(running)
    @nodes.retain((_, node) => node.resolver.verdict?.action != :stop)
    @second += 1
  }
}

fn Cluster.run_for(edit self, seconds: Int) { @run_to(@second + seconds - 1) }

test "no work is taken from a node whose brief recoveries another node is never shown" {
  var cluster = Cluster("a b c")
  for second in 0..=200 {
    is_up = second % 8 == 7
    cluster.cuts = pairs(if is_up { "" } else { "c a" })
    cluster.skips = pairs(if is_up { "b c" } else { "" })
    cluster.run_to(second)
  }
}

test "a change that was undone restarts the settling period where a later report arrives" {
  var cluster = Cluster("a b c")
  cluster.cuts = pairs("c a")
  cluster.run_to(4)
  cluster.cuts = pairs("")
  cluster.skips = pairs("b c")
  cluster.run_to(5)
  cluster.cuts = pairs("c a")
  cluster.skips = pairs("")
  cluster.run_to(15)
  expect cluster.verdicts["b"].action == :wait

  cluster.run_to(16)
  verdict = cluster.verdicts["b"]
  expect verdict.action == :stay
  expect verdict.reason is :voted(vote) and vote.sides.singled_out == names("c")
  expect verdict.takeover == Takeover { from: names("c"), at: at(66s), is_due: false }
}

const four: List<Text> = ["a", "b", "c", "d"]

type Index = Int where 0 <= it <= 3
type Spell = Int where 1 <= it <= 8

fn pairs_at(indexes: [(Index, Index)]) -> Set<(Text, Text)> {
  Set.of(indexes.filter(pair => pair.0 != pair.1).map(pair => (four[pair.0], four[pair.1])))
}

test "no work is taken from a running node, whichever links flap and whoever skips reports" (
  usual_cuts: [(Index, Index); 2],
  usual_for: Spell,
  brief_cut: (Index, Index)?,
  brief_for: Spell,
  skipping: [Bool; 4],
) {
  var cluster = Cluster("a b c d")
  var skips = List<(Index, Index)>()
  for listener in 0..4 {
    for speaker in 0..4 {
      if skipping[listener] { skips.push((listener, speaker)) }
    }
  }

  while cluster.second < 130 {
    cluster.cuts = pairs_at(usual_cuts)
    cluster.skips = Set()
    cluster.run_for(usual_for)
    cluster.cuts = if brief_cut is some(cut) { pairs_at([cut]) } else { Set() }
    cluster.skips = pairs_at(skips)
    cluster.run_for(brief_for)
  }
}

test "a crash costs no other node, though the others remove the member at different times" {
  var cluster = Cluster("a b c")
  cluster.crash("a")
  cluster.skips = pairs("c b")
  cluster.run_to(1)
  cluster.skips = pairs("")
  for second in 12..=130 {
    cluster.run_to(second)
    expect cluster.verdicts["b"].action == :stay and cluster.verdicts["c"].action == :stay
    expect cluster.nodes["b"].members.has("a") == (second < 60)
    expect cluster.nodes["c"].members.has("a") == (second < 62)
  }
}

fn all_up_but(ids: Str, id: Str, status: Status) -> Members {
  var members = all_up(ids)
  members[id].status = status
  members
}

test "a joiner that nobody lists is never told to stay, and the others always are" {
  var cluster = Cluster("a b c")
  cluster.start("x", all_up_but("a b c x", "x", :joining))
  for second in 0..=100 {
    cluster.run_to(second)
    expect cluster.told_to(:stay) == names("a b c")
    if second >= 45 { expect cluster.told_to(:stop) == names("x") }
  }
}

test "a joiner that's listed by one node after another stops nobody" {
  var cluster = Cluster("a b c")
  cluster.start("x", all_up_but("a b c x", "x", :joining))
  for id in ["a", "b", "c"] {
    cluster.nodes[id].members = all_up_but("a b c x", "x", :joining)
    cluster.run_for(2)
  }

  for second in 15..=100 {
    cluster.run_to(second)
    expect cluster.told_to(:stay) == names("a b c x")
  }
}

// Each list has a member at one of two neighboring stages of its life.
table Change | before: Status? | after: Status? {
  steady     | :up             | :up
  listed     | none            | :joining
  marked_up  | :joining        | :up
  quitting   | :up             | :leaving
  removed    | :leaving        | none
}

// `has_seen` says which of the changes have reached this list.
fn list_after(changes: [Change; 4], has_seen: [Bool; 4]) -> Members {
  var members = Members()
  for i, change in changes {
    status = if has_seen[i] { change.after } else { change.before }
    if status is some(known) { members[four[i]] = Member { status: known } }
  }

  members
}

// A node doesn't hear a member that its own list lacks.
fn Cluster.hears(self, id: Str, other: Str) -> Bool {
  @nodes.get(id)?.members.has(other) == true and not @cuts.has((id, other))
}

fn Cluster.are_linked(self, group: Set<Text>) -> Bool {
  group.all(one => group.all(other => one == other or @hears(one, other)))
}

type Pause = Int where 1 <= it <= 70

test "whatever the lists say, and however they change, nodes that stay really hear each other" (
  cuts: [(Index, Index); 2],
  changes: [Change; 4],
  spells: [([[Bool; 4]; 4], Pause); 3],
) {
  var cluster = Cluster("a b c d")
  cluster.cuts = pairs_at(cuts)
  for (has_seen, pause) in spells {
    for i, id in four {
      if edit cluster.nodes.get(id) is some(node) {
        node.members = list_after(changes, has_seen[i])
      }
    }

    for _ in 0..pause {
      before = copy cluster
      cluster.run_for(1)
      staying = cluster.told_to(:stay)
      for id in staying {
        left_out = cluster.verdicts[id].takeover?.from else Set<Text>()
        listed = Set.of(before.nodes[id].members.keys())
        expect before.are_linked(listed.difference(left_out))

        // Lists with nobody in common are those of two clusters.
        for other in staying {
          if before.nodes[other].members.any((member, _) => listed.has(member)) {
            expect before.are_linked(names("{id} {other}")) and not left_out.has(other)
          }
        }
      }
    }
  }
}

// a and b can't hear each other, c hears both, and only b's list still has a as joining.
fn disputed_cluster() -> Cluster {
  var cluster = Cluster("a b c")
  cluster.cuts = pairs("a b, b a")
  cluster.nodes["b"].members["a"].status = :joining
  cluster
}

test "two nodes whose lists would each keep their own end of a broken link don't both stay" {
  var cluster = disputed_cluster()
  for second in 0..=100 {
    cluster.run_to(second)
    expect not cluster.told_to(:stay).has_all(names("a b"))
  }
}

test "they wait, say whose lists differ, and keep their deadlines" {
  var cluster = disputed_cluster()
  cluster.run_to(44)
  expect cluster.verdicts["b"] == Verdict { action: :wait, reason: :lists_differ(names("a c")) }
  expect "{cluster.verdicts["c"]}" == "wait: this node's member list differs from that of b"
  cluster.run_to(45)
  expect cluster.told_to(:stop) == names("a b c")
}

test "they decide once their lists match" {
  var cluster = disputed_cluster()
  cluster.run_to(4)
  cluster.nodes["b"].members["a"].status = :up
  cluster.run_to(15)
  expect cluster.told_to(:stay) == names("a c") and cluster.told_to(:stop) == names("b")
}

test "two joiners that don't list each other don't both stay" {
  var cluster = Cluster("a b c")
  for id in ["x", "y"] {
    cluster.start(id, all_up_but("a b c {id}", id, :joining))
    for other in ["a", "b", "c"] {
      cluster.nodes[other].members[id] = Member { status: :joining }
    }
  }

  for second in 0..=100 {
    cluster.run_to(second)
    expect not cluster.told_to(:stay).has_all(names("x y"))
  }
}

test "a clean split is decided though the lists differ" {
  var cluster = Cluster("a b c d e")
  cluster.cuts = pairs("a d, a e, b d, b e, c d, c e, d a, d b, d c, e a, e b, e c")
  cluster.nodes["a"].members["e"].status = :leaving
  cluster.run_to(10)
  expect cluster.told_to(:stay) == names("a b c") and cluster.told_to(:stop) == names("d e")
  for id in ["a", "b", "c"] {
    expect cluster.verdicts[id].takeover
      == Takeover { from: names("d e"), at: at(60s), is_due: false }
  }
}

test "lists that differ keep no node of a healthy cluster waiting" {
  var cluster = Cluster("a b c")
  cluster.nodes["a"].members["b"].status = each(Status.joining, Status.leaving)
  for second in 0..=60 {
    cluster.run_to(second)
    expect cluster.told_to(:stay) == names("a b c")
  }
}

test "a joiner that only one node ever lists stops, and the cluster outlives it" {
  var cluster = Cluster("a b c")
  cluster.start("x", all_up_but("a b c x", "x", :joining))
  cluster.nodes["a"].members["x"] = Member { status: :joining }
  cluster.run_to(10)
  expect cluster.verdicts["b"].reason == :lists_differ(names("a"))
  expect cluster.told_to(:stop) == names("x")
  cluster.run_to(100)
  expect cluster.told_to(:stay) == names("a b c")
}

test "a dead member that one node has removed doesn't hold up the singling out of another" {
  var cluster = Cluster("a b c d e")
  cluster.crash("e")
  cluster.nodes["a"].members.swap_remove("e")
  cluster.cuts = pairs("c d")
  cluster.run_to(10)
  expect cluster.told_to(:stay) == names("a b c") and cluster.told_to(:stop) == names("d")
}
