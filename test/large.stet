// Splits a cluster of 2,000 in half, which makes a million broken links, and prints how long each
// decision takes.
import splitbrain { Member, Members, Reports, Resolver, Settings, Verdict, Voters }

const size = 2000

data WrongVerdict { expected_to_stay: Text }

fn id_of(n: Int) -> Text { "node-{n.zero_pad(4)}" }

fn check(title: Str, members: Members, unheard: Map<Text, Set<Text>>, voters: Voters, lost: Int) {
  var node = Resolver.new(id_of(0), Settings { voters })
  start = Clock.monotonic()
  var reports = Reports()
  for id, ids in unheard {
    var speaker = Resolver.new(id)
    reports[id] = speaker.report(members, ids, start)
  }

  _ = node.observe(members, reports, start)
  began = Clock.monotonic()
  verdict = node.observe(members, reports, start + 10s)
  Console.print("{title}, by {voters}: {(Clock.monotonic() - began).ms()} ms")
  if verdict.action != :stay or (verdict.takeover?.from.size else 0) != lost {
    fail WrongVerdict { expected_to_stay: title }
  }
}

fn main() {
  var members = Map<Text, Member>(), healthy = Map<Text, Set<Text>>(), far = Set<Text>()
  for n in 0..size {
    members[id_of(n)] = Member { zone: "rack-{(n / 20).zero_pad(3)}" }
    healthy[id_of(n)] = Set()
    if n >= size / 2 { far.add(id_of(n)) }
  }

  var split = copy healthy
  for n in 0..size / 2 { split[id_of(n)] = far }

  // Node 0 hears both halves. It gives the far one a majority of members, but not of zones.
  var bridged = copy split
  bridged[id_of(0)] = Set()
  for voters in Voters.all {
    check("healthy", members, healthy, voters, 0)
    check("split", members, split, voters, size / 2)
    check("bridged", members, bridged, voters, size / 2 - Int(voters == :members))
  }
}
