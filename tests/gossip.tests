// Follows small clusters whose nodes skip reports, or have different lists.
import splitbrain { Member, Members, Status, Takeover, Verdict }
import /src/helpers { all_up, at, names }
import ./support/cluster { Cluster }
import ./support/links { Links, both_ways, one_way, only_if }

// Its nodes notice a stop at once, and each removes the members that it takes over. The links that
// these tests break are only faint, so that every report gets around unless it's skipped.
fn prompt_cluster(ids: Str) -> Cluster {
  var cluster = Cluster(ids)
  cluster.time_to_notice = 0s
  cluster.removes_taken_over = true
  cluster
}

test "no work is taken from a node whose brief recoveries another node is never shown" {
  var cluster = prompt_cluster("a b c")
  for second in 0..=200 {
    is_up = second % 8 == 7
    cluster.faint = only_if(not is_up, one_way("c", "a"))
    cluster.skips = only_if(is_up, one_way("b", "c"))
    cluster.run_to(second)
  }
}

test "a change that was undone restarts the settling period where a later report arrives" {
  var cluster = prompt_cluster("a b c")
  cluster.faint = one_way("c", "a")
  cluster.run_to(4)
  cluster.faint = Set()
  cluster.skips = one_way("b", "c")
  cluster.run_to(5)
  cluster.faint = one_way("c", "a")
  cluster.skips = Set()
  cluster.run_to(15)
  expect cluster.verdict("b").action == :wait

  cluster.run_to(16)
  verdict = cluster.verdict("b")
  expect verdict.action == :stay
  expect verdict.reason is :voted(vote) and vote.sides.singled_out == names("c")
  expect verdict.takeover == Takeover { from: names("c"), at: at(66s), is_due: false }
}

const four: List<Text> = ["a", "b", "c", "d"]

type OneOfFour = Int where 0 <= it <= 3
type Spell = Int where 1 <= it <= 8

fn pairs_at(indexes: [(OneOfFour, OneOfFour)]) -> Links {
  Set.of(indexes.filter(pair => pair.0 != pair.1).map(pair => (four[pair.0], four[pair.1])))
}

test "no work is taken from a running node, whichever links flap and whoever skips reports" (
  usual_cuts: [(OneOfFour, OneOfFour); 2],
  usual_for: Spell,
  brief_cut: (OneOfFour, OneOfFour)?,
  brief_for: Spell,
  skipping: [Bool; 4],
) {
  set_time_limit(120s)
  var cluster = prompt_cluster("a b c d")
  var skips = List<(OneOfFour, OneOfFour)>()
  for listener in 0..4 {
    for speaker in 0..4 {
      if skipping[listener] { skips.push((listener, speaker)) }
    }
  }

  while cluster.now < 130s {
    cluster.faint = pairs_at(usual_cuts)
    cluster.skips = Set()
    cluster.run_for(usual_for * 1s)
    cluster.faint = if brief_cut is some(cut) { pairs_at([cut]) } else { Set() }
    cluster.skips = pairs_at(skips)
    cluster.run_for(brief_for * 1s)
  }
}

test "a crash costs no other node, though the others remove the member at different times" {
  var cluster = prompt_cluster("a b c")
  cluster.crash("a")
  cluster.skips = one_way("c", "b")
  cluster.run_to(1)
  cluster.skips = Set()
  for second in 12..=130 {
    cluster.run_to(second)
    expect cluster.verdict("b").action == :stay and cluster.verdict("c").action == :stay
    expect cluster.nodes["b"].members.has("a") == (second < 60)
    expect cluster.nodes["c"].members.has("a") == (second < 62)
  }
}

fn all_up_but(ids: Str, id: Str, status: Status) -> Members {
  var members = all_up(ids)
  members[id].status = status
  members
}

test "a joiner that nobody lists is never told to stay, and the others always are" {
  var cluster = prompt_cluster("a b c")
  cluster.start("x", all_up_but("a b c x", "x", :joining))
  for second in 0..=100 {
    cluster.run_to(second)
    expect cluster.told_to(:stay) == names("a b c")
    if second >= 45 { expect cluster.told_to(:stop) == names("x") }
  }
}

test "a joiner that's listed by one node after another stops nobody" {
  var cluster = prompt_cluster("a b c")
  cluster.start("x", all_up_but("a b c x", "x", :joining))
  for id in ["a", "b", "c"] {
    cluster.nodes[id].members = all_up_but("a b c x", "x", :joining)
    cluster.run_for(2s)
  }

  for second in 15..=100 {
    cluster.run_to(second)
    expect cluster.told_to(:stay) == names("a b c x")
  }
}

// Each list has a member at one of two neighboring stages of its life.
table Change | before: Status? | after: Status? {
  steady     | :up             | :up
  listed     | none            | :joining
  marked_up  | :joining        | :up
  quitting   | :up             | :leaving
  removed    | :leaving        | none
}

// `has_seen` says which of the changes have reached this list.
fn list_after(changes: [Change; 4], has_seen: [Bool; 4]) -> Members {
  var members = Members()
  for i, change in changes {
    status = if has_seen[i] { change.after } else { change.before }
    if status is some(known) { members[four[i]] = Member { status: known } }
  }

  members
}

// Whether they're all running and hear each other. A node doesn't hear a member that its own list
// lacks.
fn are_linked(group: Set<Text>, lists: Map<Text, Members>, broken: Links) -> Bool {
  group.all(one => group.all(other => {
    one == other or (lists.get(one)?.has(other) == true and not broken.has((one, other)))
  }))
}

type Pause = Int where 1 <= it <= 70

test "whatever the lists say, and however they change, nodes that stay really hear each other" (
  cuts: [(OneOfFour, OneOfFour); 2],
  changes: [Change; 4],
  spells: [([[Bool; 4]; 4], Pause); 3],
) {
  set_time_limit(120s)
  var cluster = prompt_cluster("a b c d")
  cluster.faint = pairs_at(cuts)
  for (has_seen, pause) in spells {
    for i, id in four { cluster.nodes[id].members = list_after(changes, has_seen[i]) }

    for _ in 0..pause {
      lists = Map.of(cluster.running().keys(), id => (id, cluster.nodes[id].members))
      cluster.run_for(1s)
      staying = cluster.told_to(:stay)
      for id in staying {
        left_out = cluster.verdict(id).takeover?.from else Set<Text>()
        listed = Set.of(lists[id].keys())
        expect are_linked(listed.difference(left_out), lists, cluster.faint)

        // Lists with nobody in common are those of two clusters.
        for other in staying {
          if lists[other].any((member, _) => listed.has(member)) {
            expect are_linked(names("{id} {other}"), lists, cluster.faint)
              and not left_out.has(other)
          }
        }
      }
    }
  }
}

// a and b can't hear each other, c hears both, and only b's list still has a as joining.
fn disputed_cluster() -> Cluster {
  var cluster = prompt_cluster("a b c")
  cluster.faint = both_ways("a", "b")
  cluster.nodes["b"].members["a"].status = :joining
  cluster
}

test "two nodes whose lists would each keep their own end of a broken link don't both stay" {
  var cluster = disputed_cluster()
  for second in 0..=100 {
    cluster.run_to(second)
    expect not cluster.told_to(:stay).has_all(names("a b"))
  }
}

test "nodes whose lists would keep different groups wait, say whose differ, and keep their deadlines" {
  var cluster = disputed_cluster()
  cluster.run_to(44)
  expect cluster.verdict("b") == Verdict { action: :wait, reason: :lists_differ(names("a c")) }
  expect "{cluster.verdict("c")}" == "wait: this node's member list differs from that of b"
  cluster.run_to(45)
  expect cluster.told_to(:stop) == names("a b c")
}

test "nodes whose lists would keep different groups decide once the lists match" {
  var cluster = disputed_cluster()
  cluster.run_to(4)
  cluster.nodes["b"].members["a"].status = :up
  cluster.run_to(15)
  expect cluster.told_to(:stay) == names("a c") and cluster.told_to(:stop) == names("b")
}

test "two joiners that don't list each other don't both stay" {
  var cluster = prompt_cluster("a b c")
  for id in ["x", "y"] {
    cluster.start(id, all_up_but("a b c {id}", id, :joining))
    for other in ["a", "b", "c"] {
      cluster.nodes[other].members[id] = Member { status: :joining }
    }
  }

  for second in 0..=100 {
    cluster.run_to(second)
    expect not cluster.told_to(:stay).has_all(names("x y"))
  }
}

test "a clean split is decided though the lists differ" {
  var cluster = prompt_cluster("a b c d e")
  cluster.faint = both_ways("a b c", "d e")
  cluster.nodes["a"].members["e"].status = :leaving
  cluster.run_to(10)
  expect cluster.told_to(:stay) == names("a b c") and cluster.told_to(:stop) == names("d e")
  for id in ["a", "b", "c"] {
    expect cluster.verdict(id).takeover
      == Takeover { from: names("d e"), at: at(60s), is_due: false }
  }
}

test "lists that differ keep no node of a healthy cluster waiting" {
  var cluster = prompt_cluster("a b c")
  cluster.nodes["a"].members["b"].status = each(Status.joining, Status.leaving)
  for second in 0..=60 {
    cluster.run_to(second)
    expect cluster.told_to(:stay) == names("a b c")
  }
}

test "a joiner that only one node ever lists stops, and the cluster outlives it" {
  var cluster = prompt_cluster("a b c")
  cluster.start("x", all_up_but("a b c x", "x", :joining))
  cluster.nodes["a"].members["x"] = Member { status: :joining }
  cluster.run_to(10)
  expect cluster.verdict("b").reason == :lists_differ(names("a"))
  expect cluster.told_to(:stop) == names("x")
  cluster.run_to(100)
  expect cluster.told_to(:stay) == names("a b c")
}

test "a dead member that one node has removed doesn't hold up the singling out of another" {
  var cluster = prompt_cluster("a b c d e")
  cluster.crash("e")
  cluster.nodes["a"].members.swap_remove("e")
  cluster.faint = one_way("c", "d")
  cluster.run_to(10)
  expect cluster.told_to(:stay) == names("a b c") and cluster.told_to(:stop) == names("d")
}
