// Tries every way for a small cluster to break, with one resolver on each node.
import splitbrain {
  Member, Members, Reports, Resolver, Settings, Status, TieBreaker, Verdict, Voters, Witness,
}
import /src/cluster { Cuts }
import /src/helpers { all_up, at, names, reports_of }

fn each_strategy() -> Settings {
  Settings { voters: each(Voters.all), tie_breaker: each(TieBreaker.all) }
}

// What a node knows: the true report of each node whose news can get to it, and for the others,
// their old report that all was well.
fn delivered(me: Str, truth: Cuts) -> Cuts {
  var heard = names(me)
  for _ in 0..truth.size {
    for id, _ in truth {
      if heard.any(listener => not truth[listener].has(id)) { heard.add(id) }
    }
  }

  Map.of(truth.keys(), id => (id, if heard.has(id) { truth[id] } else { Set<Text>() }))
}

fn settle(
  me: Str,
  members: Members,
  truth: Cuts,
  settings: Settings,
  edit witness: Witness,
) -> Verdict {
  settle_with(me, members, reports_of(delivered(me, truth), members), settings, edit witness)
}

fn settle_with(
  me: Str,
  members: Members,
  reports: Reports,
  settings: Settings,
  edit witness: Witness,
) -> Verdict {
  var node = Resolver.new(me, settings)
  _ = node.observe(members, reports, at(0s))
  if node.observe(members, reports, at(10s)).action is :ask_witness(request) {
    node.hear_witness(witness.answer(request))
  }

  node.observe(members, reports, at(11s))
}

// Returns the nodes that stay, having checked that the rest stop and are taken over.
fn survivors(members: Members, truth: Cuts, settings: Settings) -> Set<Text> {
  var witness = Witness.new()
  verdicts = Map.of(members.keys(), id => (id, settle(id, members, truth, settings, edit witness)))
  stopped = Set.of(members.keys().filter(id => verdicts[id].action == :stop))
  for id, verdict in verdicts {
    if not stopped.has(id) {
      expect verdict.action == :stay
      expect (verdict.takeover?.from else Set<Text>()) == stopped
    }
  }

  Set.of(members.keys()).difference(stopped)
}

fn subset(ids: [Text], mask: Int) -> Set<Text> {
  var chosen = Set<Text>()
  for i, id in ids {
    if ((mask >> i) & 1) == 1 { chosen.add(id) }
  }

  chosen
}

fn network(ids: [Text], is_cut: fn(Text, Text) -> Bool) -> Cuts {
  Map.of(ids, a => (a, Set.of(ids.filter(b => a != b and is_cut(a, b)))))
}

// The voters that are in `left`. A zone is where the better half of its members is.
fn left_voters(members: Members, left: Set<Text>, voters: Voters) -> Set<Text> {
  if voters == :members { return left }
  Set.of(members.values().map(member => member.zone)).filter(zone => {
    has_better_half(members.keys().filter(id => members[id].zone == zone), left)
  })
}

fn has_better_half(all: [Text], side: Set<Text>) -> Bool {
  twice = 2 * all.count(name => side.has(name))
  twice > all.size or (twice == all.size and side.has(all.sorted()[0]))
}

test "when a cluster breaks cleanly in two, exactly the right side stays" {
  members = all_up(each("b a", "a1 b1 c1", "b2 b1 a2 a1", "a1 a2 a3 b1 c1", "d1 c1 b1 b2 a1 a2"))
  settings = each_strategy()
  ids = members.keys()
  voters = if settings.voters == :members {
    ids
  } else {
    Set.of(members.values().map(member => member.zone)).keys()
  }

  for mask in 1..(1 << ids.size) - 1 {
    left = subset(ids, mask)
    votes = left_voters(members, left, settings.voters)

    // The first member is the first to ask the witness.
    goes_to_witness = settings.tie_breaker == :witness and 2 * votes.size == voters.size
    left_wins = if goes_to_witness { left.has(ids[0]) } else { has_better_half(voters, votes) }
    truth = network(ids, (a, b) => left.has(a) != left.has(b))
    expect survivors(members, truth, settings)
      == if left_wins { left } else { Set.of(ids).difference(left) }
  }
}

fn expect_survivors_hear_each_other(members: Members, settings: Settings) {
  ids = members.keys()
  links = ids.flat_map(a => ids.filter(b => a != b).map(b => "{a} {b}"))
  for mask in 0..(1 << links.size) {
    cut = subset(links, mask)
    truth = network(ids, (a, b) => cut.has("{a} {b}"))
    staying = survivors(members, truth, settings)
    expect staying.all(id => not truth[id].has_any(staying))
  }
}

test "whichever links among four nodes break, in either direction, those that stay hear each other" {
  set_time_limit(120s)
  expect_survivors_hear_each_other(all_up("a1 a2 b1 c1"), each_strategy())
}

test "of four nodes, those that stay hear each other while one is joining and another is leaving" {
  set_time_limit(120s)
  var members = all_up("a1 a2 b1 c1")
  members["a1"].status = :joining
  members["b1"].status = :leaving
  expect_survivors_hear_each_other(members, each_strategy())
}

test "of three nodes, those that stay hear each other, whichever are joining or leaving" {
  var members = all_up("a1 a2 b1")
  for id in members.keys() { members[id].status = each(Status.all) }
  expect_survivors_hear_each_other(members, each_strategy())
}

type Index = Int where 0 <= it <= 8
type Zone = Int where 0 <= it <= 3

test "of nine nodes, those that stay hear each other, with a few bad links, joiners and leavers" (
  zones: [Zone; 9],
  changing: [(Index, Status); 3],
  cuts: [(Index, Index); 10],
  voters: Voters,
  tie_breaker: TieBreaker,
) {
  var members = Members()
  for i, zone in zones { members["{i}"] = Member { zone: "{zone}" } }
  for (i, status) in changing { members["{i}"].status = status }
  truth = network(members.keys(), (a, b) => cuts.any(cut => "{cut.0}" == a and "{cut.1}" == b))
  staying = survivors(members, truth, Settings { voters, tie_breaker })
  expect staying.all(id => not truth[id].has_any(staying))
}

test "one node with bad links costs the cluster one node" {
  members = all_up("a b c d e")
  ids = members.keys()
  faulty = ids[each(0..5)]
  others = ids.filter(id => id != faulty)
  for mask in 1..256 {
    (unheard, deaf) = (subset(others, mask % 16), subset(others, mask / 16))
    truth =
      network(ids, (a, b) => (a == faulty and unheard.has(b)) or (b == faulty and deaf.has(a)))
    staying = survivors(members, truth, Settings {})
    expect staying.size == 4

    // With one bad link, nothing says which end is at fault.
    if unheard.union(deaf).size > 1 { expect not staying.has(faulty) }
  }
}

type Stage = Int where 0 <= it <= 3

// The other side's list may be one stage ahead of its own side's, or one behind.
data Node { is_left: Bool, zone: Stage, stage: Stage, other_list: Lag }
type Lag = behind | same | ahead

fn status_at(stage: Int) -> Status? {
  match stage {
    0 => :joining
    1 | 2 => :up
    3 => :leaving
    else => none
  }
}

test "two sides that disagree about who has joined or left never both stay" (
  nodes: [Node; 6],
  voters: Voters,
  tie_breaker: TieBreaker,
) {
  var left = Set<Text>(), left_list = Map<Text, Member>(), right_list = Map<Text, Member>()
  for i, node in nodes {
    if node.is_left { left.add("{i}") }
    other_stage = node.stage + Int(node.other_list) - 1
    (on_left, on_right) = if node.is_left {
      (Int(node.stage), other_stage)
    } else {
      (other_stage, Int(node.stage))
    }

    if status_at(on_left) is some(status) {
      left_list["{i}"] = Member { status, zone: "{node.zone}" }
    }

    if status_at(on_right) is some(status) {
      right_list["{i}"] = Member { status, zone: "{node.zone}" }
    }
  }

  if left_list.all((_, member) => member.status != :up) { return }
  ids = ["0", "1", "2", "3", "4", "5"].map(id => Text(id))
  truth = network(ids, (a, b) => left.has(a) != left.has(b))
  var witness = Witness.new(), staying_sides = Set<Bool>()
  for id in ids {
    members = if left.has(id) { left_list } else { right_list }
    verdict = settle(id, members, truth, Settings { voters, tie_breaker }, edit witness)
    if verdict.action == :stay { staying_sides.add(left.has(id)) }
  }

  expect staying_sides.size <= 1
}

type Sixth = Int where 0 <= it <= 5

// A member at `stage` is one further on in the lists that `is_ahead` marks. At -1 it's yet to join.
data Change { member: Sixth, stage: Int where -1 <= it <= 3, is_ahead: [Bool; 6] }

test "whichever links break while lists differ, those that stay hear each other" (
  zones: [Zone; 6],
  changes: [Change; 2],
  cuts: [(Sixth, Sixth); 4],
  dead: Sixth?,
  voters: Voters,
  tie_breaker: TieBreaker,
) {
  ids = ["0", "1", "2", "3", "4", "5"].map(id => Text(id))
  var reports = Reports()
  for i, id in ids {
    var members = Members()
    for j, other in ids {
      change = changes.first_where(change => change.member == j)
      var stage = change.map(known => known.stage + Int(known.is_ahead[i])) else 1

      // Some nodes have already taken over from the dead one.
      if dead == j and changes[0].is_ahead[i] { stage = 4 }
      if status_at(stage) is some(status) { members[other] = Member { status, zone: "{zones[j]}" } }
    }

    unheard = Set.of(ids.filter(other => {
      j = ids.find(other) else panic("it's one of them")
      dead == j or cuts.any(cut => cut.0 == i and cut.1 == j)
    }))

    var speaker = Resolver.new(id)
    if dead != i { reports[id] = speaker.report(members, unheard, at(0s)) }
  }

  var witness = Witness.new(), staying = Set<Text>(), taken_over = Set<Text>()
  for id, report in reports {
    verdict =
      settle_with(id, report.members, reports, Settings { voters, tie_breaker }, edit witness)
    if verdict.action == :stay { staying.add(id) }
    if verdict.takeover is some(takeover) { taken_over.add_all(takeover.from) }
  }

  expect staying.all(id => staying.all(other => reports[id].hears(other)))
  expect not staying.has_any(taken_over)
}

test "when one node bridges a split, it stays along with one of the two sides" {
  members = all_up(each("a1 a2 a3 b1 b2 b3", "a1 a2 a3 a4 b1 c1"))
  settings = each_strategy()
  ids = members.keys()
  for bridge in ids {
    for mask in 0..(1 << ids.size) {
      left = subset(ids, mask)
      truth = network(ids, (a, b) => a != bridge and b != bridge and left.has(a) != left.has(b))
      staying = survivors(members, truth, settings)
      expect [true, false].any(
        is_left => staying == Set.of(ids.filter(id => id == bridge or left.has(id) == is_left))
      )
    }
  }
}
