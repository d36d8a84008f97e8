// Tests whether a takeover keeps its time when links or lists change for a while.
import /splitbrain {
  Answer, Member, Members, Resolver, Settings, Takeover, TieBreaker, running, sees_in,
}
import /src/helpers { all_up, at, cuts, names, reports_of }

// A list, and its members' reports.
type Scene = (Members, Str)

// When the first member's takeover is due, once it has stayed in the first scene and then the last,
// and seen the other in passing. Any witness grants it. The answer is 60 s if the takeover kept its
// time, or else 90 s.
fn due_after(
  first: Scene,
  passing: Scene,
  last: Scene,
  settings: Settings = Settings {},
) -> Duration? {
  var node = Resolver.new(first.0.keys()[0], settings), takeovers = List<Takeover>()
  for (scene, elapsed) in [
    (first, 0s),
    (first, 10s),
    (first, 11s),
    (passing, 20s),
    (last, 30s),
    (last, 40s),
    (last, 41s),
  ] {
    verdict = sees_in(edit node, scene.0, scene.1, elapsed)
    if verdict.action is :ask_witness(request) {
      node.hear_witness(Answer { request, is_granted: true })
    }

    if verdict.takeover is some(takeover) { takeovers.push(takeover) }
  }

  expect takeovers[0].at == at(60s) and takeovers.all(other => other.from == takeovers[0].from)
  node.verdict?.takeover.map(takeover => takeover.at - at(0s))
}

test "a takeover loses its time if a second pick may have favored its member" {
  scene = (all_up("a1 a2 a3 b c"), "a1:, a2:, a3: c, b:, c: a3")
  (passing, due) =
    each(("a1: a2, a2:, a3: c, b:, c: a3", 60s), ("a1:, a2: b, a3: c, b:, c: a3", 90s))
  expect due_after(scene, (scene.0, passing), scene, Settings { voters: :zones }) == due
}

test "a takeover loses its time if its member may have ranked ahead by its id" {
  scene = (all_up("e d c b a"), "a:, b: a, c: a, d:, e:")
  (passing, due) = each(("a:, b: a, c: a, d: e, e:", 60s), ("a:, b: a, c:, d:, e:", 90s))
  expect due_after(scene, (scene.0, passing), scene) == due
}

test "a takeover loses its time if its bad link's other end had one with a member that came and went" {
  scene = (all_up("a b c d e"), "a:, b:, c:, d: e, e: d")
  expect due_after(scene, (all_up("a b c d e x"), "a:, b:, c:, d: e x, e: d, x: d"), scene) == 90s
}

test "a takeover loses its time if its members had the votes by a list in between" {
  first = (all_up("a b c d e"), "a: d e, b: d e, c: d e")
  expect due_after(
    first,
    (all_up("a d e"), "a: d e"),
    (all_up("a d e x y"), "a: d e, x: d e, y: d e"),
  ) == 90s
}

test "a takeover loses its time if a list in between gave its members a tie at the witness" {
  (tie_breaker, due) = each((TieBreaker.lowest_name, 60s), (TieBreaker.witness, 90s))
  first = (all_up("a b c d e"), "a: d e, b: d e, c: d e")
  var tie = copy first, last = (all_up("a b c d e x"), "a: d e, b: d e, c: d e, x: d e")
  tie.0["c"].status = :leaving
  last.0["c"].status = :leaving
  expect due_after(first, tie, last, Settings { tie_breaker }) == due
}

test "a grant only saves a takeover's time while the whole granted side is parted from its members" {
  scene = (all_up("a1 a2 a3 b"), "a1: b, a2: b, a3: b")
  (passing, due) = each(("a1: a2 b, a2: b, a3: b", 60s), ("a1: a3 b, a2: a3 b, a3: a1 a2", 90s))
  settings = Settings { voters: :zones, tie_breaker: :witness }
  expect due_after(scene, (scene.0, passing), scene, settings) == due
}

test "a member that's singled out and then lost may have been saved by another that's lost" {
  members = all_up("a b c d e")
  var winner = running("a", "a b c d e"), loser = running("d", "a b c d e")
  for second in 0..=60 {
    _ = sees_in(
      edit winner,
      members,
      if second < 13 { "a: e, b: e, c: d e, d: c e" } else { "a: d e, b: d e, c: d e" },
      second * 1s,
    )

    // From 8 s d hears e, and its own news stops getting out. The others notice at 13 s, their
    // reports of that take 6 s, and then d's picture never settles.
    _ = sees_in(
      edit loser,
      members,
      match second {
        0..=7 => "a: e, b: e, c: d e, d: c e, e:"
        8..=18 => "a: e, b: e, c: d e, d: c, e:"
        else => if second % 2 == 0 { "a: d e, b: d e, d: c" } else { "a: d e, b: d e, d: c e" }
      },
      second * 1s,
    )
  }

  expect loser.deadline == at(64s)
  expect winner.verdict?.takeover == Takeover { from: names("d e"), at: at(73s), is_due: false }
}

test "a member that's singled out may have been saved by listing a joiner before the others did" {
  five = all_up("a b c d e")
  var six = copy five
  six["x"] = Member { status: :joining }
  flapping = cuts("d: e, e: d")
  before = reports_of(cuts("a:, b:, c:, d: e, e: d"), five, flapping)
  after = reports_of(cuts("a:, b:, c:, d: e, e: d, x:"), six, flapping)
  var early = copy before
  for id in ["e", "x"] { early[id] = after[id] }

  // e lists x at 8 s, and the others at 13 s, when its news comes. Theirs takes 6 s. Until then, e
  // finds that d doesn't hear x, and so has more bad links than e has.
  var winner = running("a", "a b c d e"), loser = running("e", "a b c d e")
  for second in 0..=60 {
    now = at(second * 1s)
    _ = if second < 13 {
      winner.observe(five, before, now)
    } else {
      winner.observe(six, after, now)
    }

    verdict = match second {
      0..=7 => loser.observe(five, before, now)
      8..=18 => loser.observe(six, early, now)
      else => loser.observe(six, after, now)
    }

    expect verdict.action == if second == 18 { :stay } else { :wait }
    if second == 10 { expect winner.verdict?.takeover?.at == at(60s) }
  }

  expect loser.deadline == at(64s)
  expect winner.verdict?.takeover == Takeover { from: names("e"), at: at(73s), is_due: false }
}
