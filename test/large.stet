// Splits a cluster of 2,000 in half, which makes a million broken links, and prints how long each
// decision takes.
import splitbrain { Member, Members, Report, Reports, Resolver, Settings, Voters }

pub const size = 2000

pub data WrongVerdict { expected_to_stay: Text }

pub fn id_of(n: Int) -> Text { "node-{n.zero_pad(4)}" }

pub fn cluster_of(count: Int) -> Members {
  var members = Members()
  for n in 0..count {
    members[id_of(n)] = Member { zone: "rack-{(n / 20).zero_pad(3)}" }
  }

  members
}

fn reports_of(members: Members, unheard_by: fn(Str) -> Set<Text>) -> Reports {
  Map.of(members.keys(), id => {
    var speaker = Resolver.new(id)
    (id, speaker.report(members, unheard_by(id), Clock.monotonic()))
  })
}

fn check(title: Str, members: Members, reports: Reports, voters: Voters, lost: Int) {
  var node = Resolver.new(id_of(0), Settings { voters })
  start = Clock.monotonic()
  _ = node.observe(members, reports, start)
  began = Clock.monotonic()
  verdict = node.observe(members, reports, start + 10s)
  Console.print("{members.size} {title}, by {voters}: {(Clock.monotonic() - began).ms()} ms")
  if verdict.action != :stay or (verdict.takeover?.from.size else 0) != lost {
    fail WrongVerdict { expected_to_stay: title }
  }
}

fn check_healthy(members: Members) {
  reports = reports_of(members, _ => Set())
  for voters in Voters.all { check("healthy", members, reports, voters, 0) }
}

fn check_split(members: Members) {
  far = Set.of(members.keys()[size / 2..])
  var reports = reports_of(members, id => if far.has(id) { Set() } else { far })
  for voters in Voters.all { check("split", members, reports, voters, size / 2) }

  // Node 0 hears both halves. It gives the far one a majority of members, but not of zones.
  var bridge = Resolver.new(id_of(0))
  reports[id_of(0)] = bridge.report(members, Set(), Clock.monotonic())
  for voters in Voters.all {
    check("bridged", members, reports, voters, size / 2 - Int(voters == :members))
  }
}

// Node 1 can't hear node 2. Only node 0 lists a lost joiner, so it has to weigh every other list.
fn check_differing(members: Members) {
  var longer = copy members
  longer["joiner"] = Member { status: :joining, zone: "rack-000" }
  reports = reports_of(members, id => if id == id_of(1) { Set.of([id_of(2)]) } else { Set() })
  for voters in Voters.all { check("with lists that differ", longer, reports, voters, 2) }
}

// A node whose detector has lost these members twice.
fn flapped(
  id: Str,
  members: Members,
  flapping: Set<Text>,
  voters: Voters,
  now: MonotonicTime,
) -> (Resolver, Report) {
  var node = Resolver.new(id, Settings { voters })
  for unheard in [Set(), flapping, Set()] { _ = node.report(members, unheard, now) }
  report = node.report(members, flapping, now)
  (node, report)
}

// The links between the halves flap, so each call also makes the picks among all the members.
fn check_flapping(members: Members) {
  start = Clock.monotonic()
  near = Set.of(members.keys()[..size / 2])
  far = Set.of(members.keys()[size / 2..])
  var reports = Map.of(members.keys(), id => {
    (id, flapped(id, members, if far.has(id) { near } else { far }, :members, start).1)
  })

  for voters in Voters.all {
    var node = flapped(id_of(0), members, far, voters, start).0
    _ = node.observe(members, reports, start)
    began = Clock.monotonic()
    reports[id_of(0)] = node.report(members, Set(), start + 10s)
    verdict = node.observe(members, reports, start + 10s)
    Console.print("{members.size} flapping, by {voters}: {(Clock.monotonic() - began).ms()} ms")
    if verdict.action != :stay or verdict.reason.flapping() != far {
      fail WrongVerdict { expected_to_stay: "flapping" }
    }
  }
}

fn main() {
  members = cluster_of(size)
  check_healthy(cluster_of(200))
  check_healthy(members)
  check_split(members)
  check_flapping(members)
  check_differing(members)
}
