import json
import ./src/helpers { all_up, at, cuts, names, reports_of }

const healthy = "a:, b:, c:"
const c_is_lost = "a: c, b: c"

fn Resolver.sees_in(edit self, members: Members, reports: Str, elapsed: Duration) -> Verdict {
  @observe(members, reports_of(cuts(reports), members), at(elapsed))
}

// What a member of the cluster a, b, c is told.
fn Resolver.sees(edit self, reports: Str, elapsed: Duration) -> Verdict {
  @sees_in(all_up("a b c"), reports, elapsed)
}

// A node whose cluster has been healthy for a while when the test's clock starts.
fn running(me: Str, ids: Str = "a b c", settings: Settings = Settings {}) -> Resolver {
  var node = Resolver.new(me, settings)
  reports = reports_of(Map.of(names(ids).keys(), id => (id, Set<Id>())), all_up(ids))
  for elapsed in [-20s, -10s] { _ = node.observe(all_up(ids), reports, at(elapsed)) }
  expect node.verdict?.action == :stay
  node
}

test "a healthy node stays at once, and goes on staying while a report is missing" {
  var node = running("a")
  expect node.sees(healthy, 0s) == Verdict { action: :stay, reason: :all_reachable }
  expect node.sees("a:", 1s) == Verdict { action: :stay, reason: :all_reachable }
  expect node.deadline is none
}

test "a node that has just started stays after a settling period, or at once if it's alone" {
  var node = Resolver.new("a"), alone = Resolver.new("a")
  expect node.sees(healthy, 0s).reason == :settling(at(10s))
  expect node.sees(healthy, 10s - 1us).action == :wait
  expect node.sees(healthy, 10s) == Verdict { action: :stay, reason: :all_reachable }
  expect alone.sees_in(all_up("a"), "a:", 0s).action == :stay
}

test "a node that has just started waits until the others have reported" {
  var node = Resolver.new("a")
  expect node.sees("a:", 0s).action == :wait
  expect node.sees("a:, b:", 1s).action == :wait
  expect node.sees("a:, b:", 11s).reason == :missing_reports(names("c"))
  expect node.sees(healthy, 12s).action == :stay
}

test "a node decides when the picture has settled, and the deadline then no longer applies" {
  var node = Resolver.new("a")
  expect node.sees(c_is_lost, 0s) == Verdict { action: :wait, reason: :settling(at(10s)) }
  expect node.sees(c_is_lost, 10s - 1us).action == :wait
  expect node.sees(c_is_lost, 10s).action == :stay
  expect node.sees(c_is_lost, 1h).action == :stay
}

test "a change in reachability restarts the settling period, but not the deadline" {
  var node = Resolver.new("a")
  _ = node.sees("a: c, b:", 0s)
  expect node.sees(c_is_lost, 9s).reason == :settling(at(19s))
  expect node.sees(c_is_lost, 18s).action == :wait
  expect node.deadline == at(45s)
  expect node.sees(c_is_lost, 19s).action == :stay
}

test "a change in the member list restarts the settling period" {
  var node = Resolver.new("a"), members = all_up("a b c")
  _ = node.sees(c_is_lost, 0s)
  members["b"].status = :leaving
  expect node.sees_in(members, c_is_lost, 9s).reason == :settling(at(19s))
}

test "a report that's made again restarts nothing, and a change that's undone at once does" {
  var node = Resolver.new("a"), speaker = Resolver.new("b")
  members = all_up("a b c")
  var reports = reports_of(cuts("a: c"), members)
  reports["b"] = speaker.report(members, names("c"), at(0s))
  _ = node.observe(members, reports, at(0s))
  reports["b"] = speaker.report(members, names("x c b"), at(10s))
  expect node.observe(members, reports, at(10s)).action == :stay

  _ = speaker.report(members, names(""), at(11s))
  reports["b"] = speaker.report(members, names("c"), at(11s))
  expect node.observe(members, reports, at(11s)).reason == :settling(at(21s))
}

test "a change to another's list only restarts the settling period if it changes whom that hears" {
  var node = Resolver.new("a"), speaker = Resolver.new("b")
  members = all_up("a b c")
  var reports = reports_of(cuts("a: c"), members), leaving = members
  leaving["a"].status = :leaving
  reports["b"] = speaker.report(members, names("c"), at(0s))
  _ = node.observe(members, reports, at(0s))
  for list in [all_up("a b"), all_up("a b c x"), leaving] {
    reports["b"] = speaker.report(list, names("c x"), at(10s))
    expect node.observe(members, reports, at(10s)).takeover?.at == at(60s)
  }

  _ = speaker.report(all_up(each("b c", "a b c x")), names("c"), at(11s))
  reports["b"] = speaker.report(members, names("c"), at(12s))
  expect node.observe(members, reports, at(12s)).reason == :settling(at(22s))
}

test "a change isn't hidden by its node's starting again" {
  var node = Resolver.new("a")
  members = all_up("a b c")
  var reports = reports_of(cuts("a: c"), members)
  for start in [0s, 20s] {
    var speaker = Resolver.new("b")
    _ = speaker.report(members, names(""), at(start))
    reports["b"] = speaker.report(members, names("c"), at(start + 1s))
    expect node.observe(members, reports, at(start + 1s)).reason == :settling(at(start + 11s))
  }
}

test "a report survives being written as JSON" (members: Members, unheard: [Set<Id>; 2]) {
  var node = Resolver.new("a")
  for ids in unheard {
    report = node.report(members, ids.union(Set.of(members.keys().first_items(1))), at(0s))
    expect json.decode<Report>(json.encode(report)) == report
  }
}

test "a list in a new order, or news of strangers, doesn't restart the settling period" {
  var node = Resolver.new("a")
  _ = node.sees(c_is_lost, 0s)
  expect node.sees_in(all_up("c b a"), "x: a, b: x c, a: a c", 10s).action == :stay
}

test "a node whose picture never settles stops at its deadline" {
  var node = Resolver.new("a")
  for second in 0..45 {
    expect node.sees(if second % 2 == 0 { c_is_lost } else { "a: c, b:" }, second * 1s).action
      == :wait
  }

  expect node.sees(c_is_lost, 45s) == Verdict { action: :stop, reason: :deadline_passed }
}

test "a node stops at its deadline if a report never comes, even its own" {
  var node = Resolver.new("a")
  (reports, silent) = each(("a: c", "b"), ("b:, c:", "a"))
  _ = node.sees(reports, 0s)
  expect node.sees(reports, 44s).reason == :missing_reports(names(silent))
  expect node.sees(reports, 45s).action == :stop
}

test "a node that sleeps through its deadline stops, whatever it wakes up to" {
  var node = Resolver.new("a")
  _ = node.sees(c_is_lost, 0s)
  expect node.sees(each(healthy, c_is_lost), 45s).reason == :deadline_passed
}

test "a split that heals is forgotten, and the next one gets its own deadline" {
  var node = running("c")
  _ = node.sees("c: a b", 0s)
  expect node.sees(healthy, 9s).reason == :settling(at(19s))
  expect node.sees(healthy, 19s - 1us).action == :wait
  expect node.sees(healthy, 19s).action == :stay
  expect node.sees("c: a b", 60s).reason == :settling(at(70s))
  expect node.deadline == at(105s)
}

test "a node that has heard a majority all along stays as soon as a split heals" {
  var node = running("a", "a b c", Settings { tie_breaker: each(TieBreaker.all) })
  _ = node.sees(c_is_lost, 0s)
  expect node.sees(healthy, 1s).action == :stay and node.deadline is none
}

test "half of a cluster only stays as soon as a split heals if it has the lowest name" {
  (me, cut, tie_breaker, action) = each(
    ("a", "a: b", TieBreaker.lowest_name, Action.stay),
    ("b", "b: a", TieBreaker.lowest_name, Action.wait),
    ("a", "a: b", TieBreaker.witness, Action.wait),
  )
  var node = running(me, "a b", Settings { tie_breaker })
  _ = node.sees_in(all_up("a b"), cut, 0s)
  expect node.sees_in(all_up("a b"), "a:, b:", 1s).action == action
}

test "members that went unheard in turn are each doubted for a settling period" {
  var node = running("c")
  _ = node.sees("a:, b:, c: a", 0s)
  _ = node.sees("a:, b:, c: b", 1s)
  expect node.sees(healthy, 5s).action == :wait
  expect node.sees(healthy, 10s).action == :wait
  expect node.sees(healthy, 11s).action == :stay
}

test "a node that was told to stop isn't revived when the network heals" {
  var node = Resolver.new("c")
  _ = node.sees("c: a b", 0s)
  stop = node.sees("c: a b", 10s)
  expect stop.action == :stop and node.sees(healthy, 11s) == stop
}

test "a node that has been removed from the list stops" {
  var node = Resolver.new("x")
  expect node.sees(healthy, 0s) == Verdict { action: :stop, reason: :not_a_member }
}

// Node b of two, which has lost a and is asking the witness after 10s.
fn tied_node() -> (Resolver, Request) {
  var node = Resolver.new("b", Settings { tie_breaker: :witness })
  _ = node.sees_tie(0s)
  :ask_witness(request) = node.sees_tie(10s).action else panic("a tie asks the witness")
  (node, request)
}

fn Resolver.sees_tie(edit self, elapsed: Duration) -> Verdict {
  @sees_in(all_up("a b"), "b: a", elapsed)
}

test "a grant holds, even if an answer to an old request comes after it" {
  (tied, request) = tied_node()
  var node = tied
  node.hear_witness(Answer { request, is_granted: true })
  node.hear_witness(Answer {
    request: Request { ..request, theirs: names("x") },
    is_granted: false,
  })

  expect node.sees_tie(11s).action == :stay
}

test "a grant is forgotten when the picture changes, even if the same tie comes back" {
  (tied, request) = tied_node()
  var node = tied
  node.hear_witness(Answer { request, is_granted: true })
  expect node.sees_tie(11s).action == :stay
  _ = node.sees_in(all_up("a b"), "a:, b:", 12s)
  expect node.sees_in(all_up("a b"), "a:, b:", 22s).action == :stay
  _ = node.sees_tie(23s)
  expect node.sees_tie(33s).action == :ask_witness(request)
}

test "a witness's answer that arrives while a new picture settles is ignored" {
  (tied, request) = tied_node()
  var node = tied
  _ = node.sees_in(all_up("a b"), "a: b, b: a", 11s)
  node.hear_witness(Answer { request, is_granted: each(true, false) })
  expect node.sees_in(all_up("a b"), "a: b, b: a", 21s).action == :ask_witness(request)
}

test "a node stops if the witness doesn't answer in time" {
  (tied, request) = tied_node()
  var node = tied
  expect node.sees_tie(44s).action == :ask_witness(request)
  node.hear_witness(Answer { request, is_granted: true })
  expect node.sees_tie(45s).reason == :deadline_passed
}

test "settings that could never work are refused" {
  expect Resolver.new("a", Settings { settle_for: -1s }) fails :negative_duration
  expect Resolver.new("a", Settings { stop_margin: -1s }) fails :negative_duration
  expect Resolver.new("a", Settings { steady_for: -1s }) fails :negative_duration
  expect Resolver.new("a", Settings { settle_for: 45s }) fails :no_time_to_decide
}

test "work is taken over once the others' deadline and the margin have passed" {
  var node = Resolver.new("a")
  reports = each(c_is_lost, "a:, b: c, c:")
  expect node.sees(reports, 0s).takeover is none
  expect node.sees(reports, 10s).takeover
    == Takeover { from: names("c"), at: at(60s), is_due: false }
  expect node.sees(reports, 60s - 1us).takeover?.is_due == false
  expect node.sees(reports, 60s).takeover?.is_due == true
}

test "work is taken from a lost member that's joining or leaving, and not from one that's here" {
  var node = Resolver.new("a"), members = all_up("a b c here lost")
  for id in ["here", "lost"] { members[id].status = each(Status.joining, Status.leaving) }
  reports = reports_of(cuts("a: lost, b: lost, c: lost, here: lost"), members)
  _ = node.observe(members, reports, at(0s))
  expect node.observe(members, reports, at(10s)).takeover?.from == names("lost")
}

test "a takeover is timed from the latest change, and not from the first" {
  var node = Resolver.new("a")
  _ = node.sees("a: b, c: b", 0s)
  _ = node.sees(c_is_lost, 9s)
  expect node.sees(c_is_lost, 19s).takeover?.at == at(69s)
}

// When a is to take over from c. It gets two of b's reports, and `hide` makes those in between.
fn due_after_skipping(hide: fn(edit Resolver), resend: fn(Report) -> Report) -> MonotonicTime? {
  var node = Resolver.new("a"), speaker = Resolver.new("b")
  members = all_up("a b c")
  var reports = reports_of(cuts("a: c"), members)
  reports["b"] = resend(speaker.report(members, names("c"), at(0s)))
  for elapsed in [0s, 10s] { _ = node.observe(members, reports, at(elapsed)) }
  hide(edit speaker)
  reports["b"] = resend(speaker.report(members, names("c"), at(20s)))
  _ = node.observe(members, reports, at(20s))
  node.observe(members, reports, at(30s)).takeover?.at
}

fn Resolver.misses(edit self, unheard: Str) {
  _ = @report(all_up("a b c"), names(unheard), at(15s))
}

test "a takeover keeps its time over skipped reports, unless one of them heard its member" {
  (unheard, due_at) = each(("a c", 60s), ("a", 80s), ("", 80s))
  expect due_after_skipping(
    b => b.misses(unheard),
    report => json.decode<Report>(json.encode(report)),
  ) == at(due_at)
}

test "a takeover loses its time if a node has started again, and so may have heard its member" {
  expect due_after_skipping(b => b = Resolver.new("b"), report => report) == at(80s)
}

test "a takeover loses its time over skipped reports that don't say since when its member is unheard" {
  expect due_after_skipping(
    b => b.misses("a c"),
    report => json.decode<Report>(json.encode(report).replace("unheard_since", "ignored")),
  ) == at(80s)
}

test "a takeover loses its time if a report's count jumps from the lowest Int to the highest" {
  expect due_after_skipping(
    b => b.misses(""),
    report => {
      count = if report.stamp.changes == 0 { Int.min_value() } else { Int.max_value() }
      text =
        json.encode(report).replace("\"changes\":{report.stamp.changes}", "\"changes\":{count}")
      json.decode<Report>(text)
    },
  ) == at(80s)
}

test "a takeover keeps its time over a skipped report from a node that has removed its member" {
  var a = running("a"), b = running("b"), reports = Reports()
  members = all_up("a b c")
  later_list = all_up(each("a b", "a b c"))
  for second in 0..=72 {
    now = at(second * 1s)
    unheard = names(if second == 61 { "b c" } else { "c" })
    report = a.report(if second <= 60 { members } else { later_list }, unheard, now)
    if second != 61 { reports["a"] = json.decode<Report>(json.encode(report)) }
    reports["b"] = b.report(members, names("c"), now)
    expect b.observe(members, reports, now).action
      == if second is 0..=9 | 62..=71 { :wait } else { :stay }
  }

  expect b.verdict?.takeover == Takeover { from: names("c"), at: at(60s), is_due: true }
}

type Standing = unheard | unlisted

// c is dead, and x is a joiner that's never heard.
test "a member that's never heard keeps its takeover's time, however the skipped lists change" (
  skipped: [(Standing, Standing, Bool); 4],
  last: Standing,
) {
  var node = Resolver.new("a"), speaker = Resolver.new("b")
  members = all_up("a b c")
  var reports = reports_of(cuts("a: c"), members)
  reports["b"] = speaker.report(members, names("c"), at(0s))
  for elapsed in [0s, 10s] { _ = node.observe(members, reports, at(elapsed)) }
  for (c, x, hears_a) in skipped[..] + [(last, Standing.unlisted, true)] {
    var list = all_up("a b c x")
    if c == :unlisted { list.swap_remove("c") }
    if x == :unlisted { list.swap_remove("x") }
    unheard = names(if hears_a { "c x" } else { "a c x" })
    reports["b"] = speaker.report(list, unheard, at(100s))
  }

  // By now a no longer flaps for b.
  reports["b"] = speaker.report(reports["b"].members, names("c"), at(200s))
  for elapsed in [200s, 210s] { _ = node.observe(members, reports, at(elapsed)) }
  expect node.verdict?.takeover?.at == at(60s)
}

test "a report doesn't grow with the members that have been removed" {
  var node = Resolver.new("a"), sizes = List<Int>()
  for n in 1000..1200 {
    members = all_up("a b x{n}")
    var reports = reports_of(cuts("b: x{n}"), members)
    for step, unheard in ["", "", "", "x{n}", "x{n}"] {
      now = at(n * 1m + step * 10s)
      reports["x{n}"] = Report.first(members, Set(), at(n * 1m + min(step, 2) * 1s))
      reports["a"] = node.report(members, names(unheard), now)
      _ = node.observe(members, reports, now)
    }

    sizes.push(json.encode(node.report(all_up("a b"), Set(), at(n * 1m + 50s))).size)
  }

  // Only the counts get longer.
  expect sizes.all(size => size <= sizes[0] + 6)
}

// A list, and its members' reports.
type Scene = (Members, Str)

// When the first member's takeover is due, once it has stayed in the first scene and then the last,
// and seen the other in passing. Any witness grants it. The answer is 60 s if the takeover kept its
// time, or else 90 s.
fn due_after(
  first: Scene,
  passing: Scene,
  last: Scene,
  settings: Settings = Settings {},
) -> Duration? {
  var node = Resolver.new(first.0.keys()[0], settings), takeovers = List<Takeover>()
  for (scene, elapsed) in [
    (first, 0s),
    (first, 10s),
    (first, 11s),
    (passing, 20s),
    (last, 30s),
    (last, 40s),
    (last, 41s),
  ] {
    verdict = node.sees_in(scene.0, scene.1, elapsed)
    if verdict.action is :ask_witness(request) {
      node.hear_witness(Answer { request, is_granted: true })
    }

    if verdict.takeover is some(takeover) { takeovers.push(takeover) }
  }

  expect takeovers[0].at == at(60s) and takeovers.all(other => other.from == takeovers[0].from)
  node.verdict?.takeover.map(takeover => takeover.at - at(0s))
}

test "a takeover loses its time if a second pick may have favored its member" {
  scene = (all_up("a1 a2 a3 b c"), "a1:, a2:, a3: c, b:, c: a3")
  (passing, due) =
    each(("a1: a2, a2:, a3: c, b:, c: a3", 60s), ("a1:, a2: b, a3: c, b:, c: a3", 90s))
  expect due_after(scene, (scene.0, passing), scene, Settings { voters: :zones }) == due
}

test "a takeover loses its time if its member may have ranked ahead by its id" {
  scene = (all_up("e d c b a"), "a:, b: a, c: a, d:, e:")
  (passing, due) = each(("a:, b: a, c: a, d: e, e:", 60s), ("a:, b: a, c:, d:, e:", 90s))
  expect due_after(scene, (scene.0, passing), scene) == due
}

test "a takeover loses its time if its bad link's other end had one with a member that came and went" {
  scene = (all_up("a b c d e"), "a:, b:, c:, d: e, e: d")
  expect due_after(scene, (all_up("a b c d e x"), "a:, b:, c:, d: e x, e: d, x: d"), scene) == 90s
}

test "a takeover loses its time if its members had the votes by a list in between" {
  first = (all_up("a b c d e"), "a: d e, b: d e, c: d e")
  expect due_after(
    first,
    (all_up("a d e"), "a: d e"),
    (all_up("a d e x y"), "a: d e, x: d e, y: d e"),
  ) == 90s
}

test "a takeover loses its time if a list in between gave its members a tie at the witness" {
  (tie_breaker, due) = each((TieBreaker.lowest_name, 60s), (TieBreaker.witness, 90s))
  first = (all_up("a b c d e"), "a: d e, b: d e, c: d e")
  var tie = copy first, last = (all_up("a b c d e x"), "a: d e, b: d e, c: d e, x: d e")
  tie.0["c"].status = :leaving
  last.0["c"].status = :leaving
  expect due_after(first, tie, last, Settings { tie_breaker }) == due
}

test "a grant only saves a takeover's time while the whole granted side is parted from its members" {
  scene = (all_up("a1 a2 a3 b"), "a1: b, a2: b, a3: b")
  (passing, due) = each(("a1: a2 b, a2: b, a3: b", 60s), ("a1: a3 b, a2: a3 b, a3: a1 a2", 90s))
  settings = Settings { voters: :zones, tie_breaker: :witness }
  expect due_after(scene, (scene.0, passing), scene, settings) == due
}

test "a member that's singled out and then lost may have been saved by another that's lost" {
  members = all_up("a b c d e")
  var winner = running("a", "a b c d e"), loser = running("d", "a b c d e")
  for second in 0..=60 {
    _ = winner.sees_in(
      members,
      if second < 13 { "a: e, b: e, c: d e, d: c e" } else { "a: d e, b: d e, c: d e" },
      second * 1s,
    )

    // From 8 s d hears e, and its own news stops getting out. The others notice at 13 s, their
    // reports of that take 6 s, and then d's picture never settles.
    _ = loser.sees_in(
      members,
      match second {
        0..=7 => "a: e, b: e, c: d e, d: c e, e:"
        8..=18 => "a: e, b: e, c: d e, d: c, e:"
        else => if second % 2 == 0 { "a: d e, b: d e, d: c" } else { "a: d e, b: d e, d: c e" }
      },
      second * 1s,
    )
  }

  expect loser.deadline == at(64s)
  expect winner.verdict?.takeover == Takeover { from: names("d e"), at: at(73s), is_due: false }
}

test "a member that's singled out may have been saved by listing a joiner before the others did" {
  five = all_up("a b c d e")
  var six = copy five
  six["x"] = Member { status: :joining }
  flapping = cuts("d: e, e: d")
  before = reports_of(cuts("a:, b:, c:, d: e, e: d"), five, flapping)
  after = reports_of(cuts("a:, b:, c:, d: e, e: d, x:"), six, flapping)
  var early = copy before
  for id in ["e", "x"] { early[id] = after[id] }

  // e lists x at 8 s, and the others at 13 s, when its news comes. Theirs takes 6 s. Until then, e
  // finds that d doesn't hear x, and so has more bad links than e has.
  var winner = running("a", "a b c d e"), loser = running("e", "a b c d e")
  for second in 0..=60 {
    now = at(second * 1s)
    _ = if second < 13 {
      winner.observe(five, before, now)
    } else {
      winner.observe(six, after, now)
    }

    verdict = match second {
      0..=7 => loser.observe(five, before, now)
      8..=18 => loser.observe(six, early, now)
      else => loser.observe(six, after, now)
    }

    expect verdict.action == if second == 18 { :stay } else { :wait }
    if second == 10 { expect winner.verdict?.takeover?.at == at(60s) }
  }

  expect loser.deadline == at(64s)
  expect winner.verdict?.takeover == Takeover { from: names("e"), at: at(73s), is_due: false }
}

const pictures: List<Text> = [
  "a:, b:, c:, d:", "a: d, b: d, c: d", "a: b d, b: d, c: d", "a:, b:, c: d, d: c",
  "a: c d, b: c d", "a: c, b: c, d: c",
]

type PictureIndex = Int where 0 <= it <= 5
type Pause = Int where 1 <= it <= 20

test "a verdict only differs from one that keeps no time by an earlier takeover" (
  tie_breaker: TieBreaker,
  spells: [(PictureIndex, Pause); 8],
) {
  var node = Resolver.new("a", Settings { tie_breaker }), forgetful = copy node, second = 0
  for (picture, pause) in spells {
    for _ in 0..pause {
      second += 1
      forgetful.pending = none
      var verdict = node.sees_in(all_up("a b c d"), pictures[picture], second * 1s)
      plain = forgetful.sees_in(all_up("a b c d"), pictures[picture], second * 1s)
      if edit verdict.takeover is some(takeover) and plain.takeover is some(latest) {
        expect takeover.at <= latest.at and takeover.is_due == (at(second * 1s) >= takeover.at)
        takeover = Takeover { ..latest, from: takeover.from }
      }

      expect verdict == plain
      if verdict.action is :ask_witness(request) {
        node.hear_witness(Answer { request, is_granted: true })
        forgetful.hear_witness(Answer { request, is_granted: true })
      }
    }
  }
}

test "a takeover is canceled if the split heals first" {
  var node = Resolver.new("a")
  _ = node.sees(c_is_lost, 0s)
  expect node.sees(c_is_lost, 10s).takeover is not none
  expect node.sees(healthy, 60s).takeover is none
}

test "a node that only hears the winners for a moment at a time stops before they take its work" {
  var winner = running("a"), loser = running("c")
  for second in 1..=61 {
    // Heartbeats get through to c now and then, but its reports of a and b date from before.
    _ = loser.sees(if second % 8 == 0 { healthy } else { "a:, b:, c: a b" }, second * 1s)
    _ = winner.sees(c_is_lost, second * 1s)
  }

  expect winner.verdict?.takeover?.is_due == true
  expect loser.verdict?.action == :stop
}

test "a node that starts again while it briefly hears the winners isn't told to take up its work" {
  // Its reports of a and b come from d, which is cut off too, and date from before.
  var node = Resolver.new("c")
  expect node.sees_in(all_up("a b c d"), "a:, b:, c:, d:", 0s).action == :wait
}

test "a deadline too far off to count never brings a takeover forward" {
  var node = Resolver.new("a", Settings { decide_within: Duration.from_seconds(Int.max_value()) })
  _ = node.sees(c_is_lost, 0s)
  expect node.sees(c_is_lost, 1_000_000h).takeover?.at == MonotonicTime.distant_future()
}

fn explained(me: Str, ids: Str, reports: Str, settings: Settings = Settings {}) -> Text {
  var node = Resolver.new(me, settings)
  _ = node.sees_in(all_up(ids), reports, 0s)
  "{node.sees_in(all_up(ids), reports, 10s)}"
}

test "a verdict explains itself" {
  expect explained("a", "a b c", healthy) == "stay: no link is reported broken"
  expect explained("a", "a b c", "a: c") == "wait: there's no report from b"
  expect explained("a", "c b a", c_is_lost)
    == "stay: 2 members to 1 is a majority (together: a, b; lost: c)"
  expect explained("c", "a b c", "c: a b")
    == "stop: 1 member to 2 is no majority (together: c; lost: a, b)"
  expect explained("b", "a b", "b: a")
    == "stop: 1 member to 1 is a tie, lost to the lowest name (together: b; lost: a)"
  expect explained("c", "a b c", "a:, b: c, c:")
    == "stop: this node has a broken link with the group that was kept (together: a, b; singled out: c)"
  expect explained("a1", "a1 b1 b2", "a1: b1 b2", Settings {
    voters: :zones,
    tie_breaker: :witness,
  }) == "ask the witness: 1 zone to 1 is a tie (together: a1; lost: b1, b2)"
}

test "a verdict writes both of its counts with commas" {
  ids = List.filled_by(2000, n => "n{n.zero_pad(4)}")
  near = Set.of(ids[..1000])
  far = Set.of(ids[1000..])
  sides = Sides { ours: near, singled_out: Set(), lost: far }
  tally = Tally { ours: near, theirs: far }
  vote = Vote { sides, voters: :members, tally, outcome: :has_lowest_name }
  expect "{Verdict { action: :stay, reason: :voted(vote) }}".starts_with(
    "stay: 1,000 members to 1,000 is a tie, won by the lowest name"
  )
}

test "a verdict says when a takeover is due" {
  var node = Resolver.new("a")
  _ = node.sees(c_is_lost, 0s)
  _ = node.sees(c_is_lost, 10s)
  expect "{node.sees(c_is_lost, 60s)}".starts_with("stay, and take over from c: 2 members to 1")
}

test "lists that differ only over a lost member hold up a choice that turns on its vote" {
  // The three in zone a are picked first, with the bridge. They have the votes unless e1 counts.
  (short, long) = (all_up("a1 a2 a3 b1 c1 d1"), all_up("a1 a2 a3 b1 c1 d1 e1"))
  unheard = cuts("a1: c1 d1 e1, a2: c1 d1 e1, a3: c1 d1 e1, b1: e1, c1: e1, d1: e1")
  var reports = reports_of(unheard, short)
  reports["c1"] = reports_of(unheard, long)["c1"]
  for (me, members, differing) in [("a1", short, "c1"), ("c1", long, "a1 a2 a3 b1 d1")] {
    var node = Resolver.new(me, Settings { voters: :zones, tie_breaker: each(TieBreaker.all) })
    _ = node.observe(members, reports, at(0s))
    expect node.observe(members, reports, at(10s))
      == Verdict { action: :wait, reason: :lists_differ(names(differing)) }
  }
}

// Node a's reports, if at each of these times its detector can't hear those members.
fn reports_at(surveys: [(Duration, Str)], settings: Settings = Settings {}) -> List<Report> {
  var node = Resolver.new("a", settings)
  surveys.map(((elapsed, unheard)) => node.report(all_up("a b c"), names(unheard), at(elapsed)))
}

fn flapping_after(surveys: [(Duration, Str)], settings: Settings = Settings {}) -> Set<Id> {
  reports_at(surveys, settings)[surveys.size - 1].flapping
}

test "a member flaps if it's lost again less than steady_for after it came back" {
  expect flapping_after([(0s, ""), (1s, "c"), (1h, "")]).is_empty()
  expect flapping_after([(0s, ""), (1s, "c"), (1h, ""), (1h + 15s - 1us, "b c")]) == names("c")
  expect flapping_after([(0s, ""), (1s, "c"), (1h, ""), (1h + 15s, "b c")]).is_empty()
}

test "not having heard a member yet doesn't count toward its flapping" {
  expect flapping_after([(0s, "c"), (1s, ""), (2s, "c")]).is_empty()
  expect flapping_after([(0s, "c"), (1s, ""), (2s, "c"), (3s, ""), (4s, "c")]) == names("c")
}

test "flapping ends once the detector has said the same for steady_for, heard or unheard" {
  said = each("", "c")
  surveys: List<(Duration, Str)> = [(0s, ""), (1s, "c"), (2s, ""), (3s, "c"), (4s, ""), (4s, said)]
  next = each("", "c")
  expect flapping_after(surveys + [(19s - 1us, next)]) == names("c")
  expect flapping_after(surveys + [(19s, next)]).is_empty()
}

test "a node doesn't name itself or a stranger as flapping, nor anyone if steady_for is zero" {
  surveys: List<(Duration, Str)> = [(0s, ""), (0s, "a c x"), (0s, ""), (0s, "a c x")]
  expect flapping_after(surveys) == names("c")
  expect flapping_after(surveys, Settings { steady_for: 0s }).is_empty()
}

test "a member's flapping is forgotten when it leaves the list" {
  var node = Resolver.new("a")
  for unheard in ["", "c", "", "c"] { _ = node.report(all_up("a c"), names(unheard), at(0s)) }
  expect node.report(all_up("a"), names("c"), at(1s)).flapping.is_empty()
  for unheard in ["c", "", "c"] {
    expect node.report(all_up("a c"), names(unheard), at(2s)).flapping.is_empty()
  }
}

// Reads the whole history of one member, which has whether it was heard in each second so far.
fn flaps_by_history(heard: [Bool], steady_for: Int) -> Bool {
  var changes = List<Int>()
  for second in 1..heard.size {
    if heard[second] != heard[second - 1] { changes.push(second) }
  }

  // Going back from now, every spell has to be short, as far as a recovery that follows a loss.
  var end = heard.size - 1
  for i, start in reverse changes {
    if end - start >= steady_for { return false }
    if heard[start] and 0 < i < changes.size - 1 { return true }
    end = start
  }

  false
}

type Seconds = Int where 0 <= it <= 5

test "a report names a member just when its whole history says that it flaps" (
  spells: [(Bool, Seconds); 16],
  steady_for: Seconds,
) {
  var node = Resolver.new("a", Settings { steady_for: steady_for * 1s }), heard = List<Bool>()
  for (is_heard, seconds) in spells {
    for _ in 0..seconds {
      heard.push(is_heard)
      report =
        node.report(all_up("a b"), names(if is_heard { "" } else { "b" }), at(heard.size * 1s))
      expect report.flapping.has("b") == flaps_by_history(heard, steady_for)
      expect report.hears("b") == (is_heard and not report.flapping.has("b"))
    }
  }
}

test "a report's flapping names survive JSON, and one from before there were any names nobody" {
  report = reports_at([(0s, ""), (1s, "c"), (2s, ""), (3s, "c")])[3]
  expect json.decode<Report>(json.encode(report)).flapping == names("c")

  earlier = json.decode<Report>(
    `{"members":{"a":{"status":"up","zone":""},"b":{"status":"up","zone":""}},"unheard":["b"],"stamp":{"started":"576460754687288899","changes":0}}`
  )
  expect earlier.hears("a") and not earlier.hears("b") and earlier.flapping.is_empty()
}

// What a member of the cluster a to e is told, when the reports also name these as flapping.
fn Resolver.sees_flaps(edit self, reports: Str, flapping: Str, elapsed: Duration) -> Verdict {
  members = all_up("a b c d e")
  @observe(members, reports_of(cuts(reports), members, cuts(flapping)), at(elapsed))
}

fn settled(me: Str, reports: Str, flapping: Str) -> Verdict {
  var node = Resolver.new(me)
  _ = node.sees_flaps(reports, flapping, 0s)
  node.sees_flaps(reports, flapping, 10s)
}

// d is singled out, and e is lost.
const d_and_e_are_out = "a: e, b: e, c: d e, d: c e, e: a b c d"

test "a verdict says who flaps for the members in touch, whether they're kept or singled out" {
  verdict = settled("a", d_and_e_are_out, "a: e, c: d, d: c")
  expect verdict.reason is :voted(vote) and vote.sides.flapping == names("c d e")
  expect "{verdict}"
    == "stay: 3 members to 2 is a majority (together: a, b, c; singled out: d; lost: e; flapping: c, d, e)"
}

test "flapping names count for nothing if they're a lost member's, a stranger's or the namer's own" {
  expect "{settled("a", d_and_e_are_out, each("e: a b", "b: x", "b: b"))}"
    == "stay: 3 members to 2 is a majority (together: a, b, c; singled out: d; lost: e)"
}

test "a change only in whom the reports name as flapping restarts nothing" {
  var node = Resolver.new("a")
  _ = node.sees_flaps(d_and_e_are_out, "a: e", 0s)
  expect node.sees_flaps(d_and_e_are_out, "c: d", 10s).takeover?.at == at(60s)
}

test "a node that's singled out or outvoted waits while anyone flaps, until its deadline" {
  (me, flapping) = each(("d", "d: c"), ("d", "a: c"), ("e", "e: c"))
  var node = Resolver.new(me)
  _ = node.sees_flaps(d_and_e_are_out, flapping, 0s)
  verdict = node.sees_flaps(d_and_e_are_out, flapping, 10s)
  expect verdict == Verdict { action: :wait, reason: :left_out(names("c")) }
  expect "{verdict}" == "wait: this node is left out while links flap (flapping: c)"
  expect node.sees_flaps(d_and_e_are_out, flapping, 45s - 1us) == verdict
  expect node.sees_flaps(d_and_e_are_out, flapping, 45s).reason == :deadline_passed
}

test "a node that's left out stops if the only flapping names are those that count for nothing" {
  expect settled("d", d_and_e_are_out, each("e: a b", "b: x", "d: d")).reason is :singled_out(_)
  expect settled("e", d_and_e_are_out, each("a: e", "e: x", "e: e")).action == :stop
}

test "a node that loses a tie, by name or at the witness, waits until the flapping ends" {
  var node = Resolver.new("b", Settings { tie_breaker: each(TieBreaker.all) })
  members = all_up("a b")
  reports = reports_of(cuts("b: a"), members, cuts("b: a"))
  _ = node.observe(members, reports, at(0s))
  if node.observe(members, reports, at(10s)).action is :ask_witness(request) {
    node.hear_witness(Answer { request, is_granted: false })
  }

  expect node.observe(members, reports, at(11s)).reason == :left_out(names("a"))
  stop = node.sees_tie(12s)
  expect stop.action == :stop and stop.reason is :voted(_)
}

// Node c makes its own report. Those of a and b say that all is well.
fn Resolver.detects(edit self, unheard: Str, elapsed: Duration) -> Verdict {
  members = all_up("a b c")
  var reports = reports_of(cuts("a:, b:"), members)
  reports["c"] = @report(members, names(unheard), at(elapsed))
  @observe(members, reports, at(elapsed))
}

// Its detector last got a and b back at 3 s, and their flapping ends at 7 s.
fn stuttered_node() -> Resolver {
  var node = running("c", "a b c", Settings { steady_for: 4s })
  for second in -1..=3 {
    _ = node.detects(if second % 2 == 0 { "a b" } else { "" }, second * 1s)
  }

  node
}

test "a member that flapped is doubted for a settling period after the detector got it back" {
  var node = stuttered_node()
  for second in 4..13 { expect node.detects("", second * 1s).action == :wait }
  expect node.detects("", 13s - 1us).action == :wait
  expect node.detects("", 13s) == Verdict { action: :stay, reason: :all_reachable }
}

test "a member that flapped is doubted from its last recovery, even one between two calls" {
  var node = stuttered_node()
  for unheard in ["a b", ""] { _ = node.report(all_up("a b c"), names(unheard), at(5s)) }
  for second in 9..15 { expect node.detects("", second * 1s).action == :wait }
  expect node.detects("", 15s).action == :stay
}

test "an early recovery doesn't shorten the doubts of a node that had no report of its own" {
  var node = stuttered_node()
  _ = node.sees("a:, b:", 4s)
  for second in 5..15 { expect node.detects("", second * 1s).action == :wait }
  expect node.detects("", 15s).action == :stay
}

// Whom node a's next report doesn't hear, after a call with these reports. The last two members
// flap for it, and its detector has got the last one back.
fn unheard_next(
  ids: Str,
  reports: Str,
  flapping: Str,
  settings: Settings = Settings {},
) -> Set<Id> {
  var node = Resolver.new("a", settings)
  members = all_up(ids)
  flappers = Set.of(members.keys().last_items(2))
  for unheard in [names(""), flappers, names("")] { _ = node.report(members, unheard, at(0s)) }
  var latest = reports_of(cuts(reports), members, cuts(flapping))
  latest["a"] = node.report(members, flappers, at(0s))
  _ = node.observe(members, latest, at(0s))
  next = node.report(members, names(flappers.keys()[0]), at(1s))
  expect next.flapping == flappers
  next.unheard
}

test "a report hears its flapping members again only if nobody could win without those links" {
  // b, d and e could win, though b is the only one to have reported.
  expect unheard_next("a b c d e", "b: c", each("b:", "b: b x")) == names("d e")

  // d's report is old, and counts whether it doesn't hear e or only names it.
  expect unheard_next("a b c d e", "b: c, c: d e, d: e", "b:") == names("d")
  expect unheard_next("a b c d e", "b:, c:, d:", "b: c, c: d e, d: e") == names("d")
}

test "a tie is a chance to win without the flapping links if it has the lowest name or a witness" {
  // Only c and d hear each other.
  reports = "b: a c d"
  expect unheard_next("a b c d", reports, "b:") == names("c")
  expect unheard_next("a b c d", reports, "b:", Settings { tie_breaker: :witness }) == names("c d")
  expect unheard_next("a b c d", "b: c d, c: d", "b:") == names("c d")
}

test "a second pick counts as a chance to win without the flapping links" {
  // The first pick is zone a, and the second has the other two zones.
  reports = "a2: b c, a3: b c"
  expect unheard_next("a a2 a3 b c", reports, "a2:", Settings { voters: :zones }) == names("b c")
}

test "a new node lets good news settle while a member is timing a takeover of its earlier run" {
  members = all_up("a b c")
  (has_seen_it, stays_at) = each((true, 31s), (false, 41s))
  var winner = Resolver.new("a"), node = Resolver.new("c")
  for elapsed in [0s, 10s] { _ = winner.sees(c_is_lost, elapsed) }

  var reports = reports_of(cuts("a:, b: c"), members)
  reports["c"] = node.report(members, Set(), at(20s))
  _ = node.observe(members, reports, at(20s))
  if has_seen_it { _ = winner.observe(members, reports, at(20s)) }
  reports["a"] = json.decode<Report>(json.encode(winner.report(members, Set(), at(31s))))
  reports["b"] = Report.first(members, Set(), at(0s))
  for second in 31..=41 {
    verdict = node.observe(members, reports, at(second * 1s))
    expect verdict.reason
      == if second * 1s < stays_at { :settling(at(41s)) } else { :all_reachable }
  }
}

test "a report from before it told of runs or of unlisted nodes loads, and vouches for no more" {
  report = json.decode<Report>(
    `{"members":{"a":{"status":"up","zone":""},"b":{"status":"up","zone":""}},"unheard":["b"],"stamp":{"started":"576460754687288899","changes":3},"flapping":["b"],"unheard_since":{"b":1}}`
  )
  expect report.hears("a") and report.flapping == names("b") and report.has_not_heard_since("b", 1)
  expect report.has_not_heard_since("c", 3) and not report.has_not_heard_since("c", 2)
}

test "a report with every field loads, and is written back as the same text" {
  text = `{"members":{"a":{"status":"up","zone":""},"c":{"status":"up","zone":""}},"unheard":["c"],"stamp":{"started":"100","changes":3},"flapping":["c"],"unheard_since":{"c":3},"unlisted_since":0,"timed_runs":{"c":""},"restless_runs":{"c":"200"}}`
  expect json.encode(json.decode<Report>(text)) == text
}
