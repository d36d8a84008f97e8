// Splits a cluster of 2,000 in half, which makes a million broken links, and prints how long each
// decision takes.
import splitbrain { Member, Members, Report, Reports, Resolver, Settings, Voters }

const size = 2000

data WrongVerdict { expected_to_stay: Text }

fn id_of(n: Int) -> Text { "node-{n.zero_pad(4)}" }

fn cluster_of(count: Int) -> Members {
  var members = Members()
  for n in 0..count {
    members[id_of(n)] = Member { zone: "rack-{(n / 20).zero_pad(3)}" }
  }

  members
}

fn reports_of(members: Members, unheard_by: fn(Str) -> Set<Text>) -> Reports {
  Map.of(members.keys(), id => {
    var speaker = Resolver.new(id)
    (id, speaker.report(members, unheard_by(id), Clock.monotonic()))
  })
}

fn check(title: Str, members: Members, reports: Reports, voters: Voters, lost: Int) {
  var node = Resolver.new(id_of(0), Settings { voters })
  start = Clock.monotonic()
  _ = node.observe(members, reports, start)
  began = Clock.monotonic()
  verdict = node.observe(members, reports, start + 10s)
  Console.print("{members.size} {title}, by {voters}: {(Clock.monotonic() - began).ms()} ms")
  if verdict.action != :stay or (verdict.takeover?.from.size else 0) != lost {
    fail WrongVerdict { expected_to_stay: title }
  }
}

fn check_healthy(members: Members) {
  reports = reports_of(members, _ => Set())
  for voters in Voters.all { check("healthy", members, reports, voters, 0) }
}

fn check_split(members: Members) {
  far = Set.of(members.keys()[size / 2..])
  var reports = reports_of(members, id => if far.has(id) { Set() } else { far })
  for voters in Voters.all { check("split", members, reports, voters, size / 2) }

  // Node 0 hears both halves. It gives the far one a majority of members, but not of zones.
  var bridge = Resolver.new(id_of(0))
  reports[id_of(0)] = bridge.report(members, Set(), Clock.monotonic())
  for voters in Voters.all {
    check("bridged", members, reports, voters, size / 2 - Int(voters == :members))
  }
}

// Node 1 can't hear node 2. Only node 0 lists a lost joiner, so it has to weigh every other list.
fn check_differing(members: Members) {
  var longer = copy members
  longer["joiner"] = Member { status: :joining, zone: "rack-000" }
  reports = reports_of(members, id => if id == id_of(1) { Set.of([id_of(2)]) } else { Set() })
  for voters in Voters.all { check("with lists that differ", longer, reports, voters, 2) }
}

// A node whose detector has lost these members twice.
fn flapped(
  id: Str,
  members: Members,
  flapping: Set<Text>,
  voters: Voters,
  now: MonotonicTime,
) -> (Resolver, Report) {
  var node = Resolver.new(id, Settings { voters })
  for unheard in [Set(), flapping, Set()] { _ = node.report(members, unheard, now) }
  report = node.report(members, flapping, now)
  (node, report)
}

// The links between the halves flap, so each call also makes the picks among all the members.
fn check_flapping(members: Members) {
  start = Clock.monotonic()
  near = Set.of(members.keys()[..size / 2])
  far = Set.of(members.keys()[size / 2..])
  var reports = Map.of(members.keys(), id => {
    (id, flapped(id, members, if far.has(id) { near } else { far }, :members, start).1)
  })

  for voters in Voters.all {
    var node = flapped(id_of(0), members, far, voters, start).0
    _ = node.observe(members, reports, start)
    began = Clock.monotonic()
    reports[id_of(0)] = node.report(members, Set(), start + 10s)
    verdict = node.observe(members, reports, start + 10s)
    Console.print("{members.size} flapping, by {voters}: {(Clock.monotonic() - began).ms()} ms")
    if verdict.action != :stay or verdict.reason.flapping() != far {
      fail WrongVerdict { expected_to_stay: "flapping" }
    }
  }
}

// Each member that begins to leave gives the node another list.
fn see_members_leave(
  edit node: Resolver,
  members: Members,
  reports: Reports,
  now: MonotonicTime,
  count: Int,
) {
  var list = copy members
  for n in size - count..size {
    list[id_of(n)].status = :leaving
    _ = node.observe(list, reports, now)
  }
}

// The node stays by the first reports, and then by the last. Its takeover has to keep its time.
fn check_kept(title: Str, members: Members, first: Reports, last: Reports, leavers: Int) {
  for voters in Voters.all {
    var node = Resolver.new(id_of(0), Settings { voters })
    start = Clock.monotonic()
    var longest = 0s
    for (elapsed, is_first) in [(0s, true), (10s, true), (20s, false), (30s, false)] {
      if elapsed == 20s {
        see_members_leave(edit node, members, first, start + 15s, leavers)
      }

      began = Clock.monotonic()
      _ = if is_first {
        node.observe(members, first, start + elapsed)
      } else {
        node.observe(members, last, start + elapsed)
      }

      longest = max(longest, Clock.monotonic() - began)
    }

    Console.print("{members.size} {title}, by {voters}: {longest.ms()} ms at most")
    if node.verdict?.takeover?.at != start + 60s { fail WrongVerdict { expected_to_stay: title } }
  }
}

// Each member reports once, and then again after each of that many changes.
fn check_changes(
  title: Str,
  members: Members,
  changes: Int,
  unheard_by: fn(Int, Int) -> Set<Text>,
  leavers: Int = 0,
) {
  var first = Reports(), last = Reports()
  for n, id in members.keys() {
    var speaker = Resolver.new(id, Settings { steady_for: 0s })
    for change in 0..=changes {
      last[id] = speaker.report(members, unheard_by(n, change), Clock.monotonic())
      if change == 0 { first[id] = last[id] }
    }
  }

  check_kept(title, members, first, last, leavers)
}

fn check_takeovers(members: Members) {
  far = Set.of(members.keys()[size / 2 + 20..])
  check_changes("split, with a skipped report from all", members, 2, (n, change) => {
    if change == 1 { far.union(Set.of([id_of((n + 1) % 1000)])) } else { far }
  })

  check_changes(
    "split, with a glimpse of each lost member and 30 more lists",
    members,
    2,
    (n, change) => if change == 1 and n == 1 { Set() } else { far },
    leavers: 30,
  )

  loser = Set.of([id_of(2)])
  check_changes("with a loser that stops", members, 1, (n, change) => {
    if n == 1 or change == 1 { loser } else { Set() }
  })
}

fn main() {
  members = cluster_of(size)
  check_healthy(cluster_of(200))
  check_healthy(members)
  check_split(members)
  check_flapping(members)
  check_differing(members)
  check_takeovers(members)
}
