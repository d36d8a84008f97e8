// Two data centers lose the link between them, and a witness at a third site breaks the tie. The
// network and the clock are made up, so this runs at once.
//
// Node's methods show the calls that a real node makes, but they only send the node's own report.
// A real node must also pass on the reports that it gets, or a few broken links can stop everyone.
import json
import splitbrain { Member, Members, Report, Reports, Resolver, Settings, Witness }

type Node {
  resolver: Resolver,
  members: Members,
  reports: Reports = Map(),
  is_running: Bool = true,
}

// Makes a report from what the node's failure detector says, and returns the JSON to send.
fn Node.speak(edit self, unheard: Set<Text>, now: MonotonicTime) -> Text {
  report = @resolver.report(@members, unheard, now)
  @reports[@resolver.me] = report
  json.encode(report)
}

// Only each node's latest report is needed.
fn Node.listen(edit self, speaker: Str, message: Str) {
  @reports[speaker] = json.decode<Report>(message)
}

fn Node.tick(edit self, edit witness: Witness, now: MonotonicTime) {
  verdict = @resolver.observe(@members, @reports, now)
  match verdict.action {
    :stay | :wait => {}
    :stop => @is_running = false
    // A real node sends the request over the network, and keeps ticking until the answer comes.
    :ask_witness(request) => @resolver.hear_witness(witness.answer(request))
  }

  if verdict.takeover is some(takeover) and takeover.is_due {
    // They have stopped by now, so this is where to move their work and remove them.
    @members.retain((id, _) => not takeover.from.has(id))
  }
}

// A node only gets fresh reports from its own side. The others' still say that all is well.
fn gossip(edit nodes: List<Node>, cluster: Members, is_split: Bool, now: MonotonicTime) {
  for i in 0..nodes.size {
    if not nodes[i].is_running { continue }
    me = copy nodes[i].resolver.me
    far = Set.of(cluster.keys().filter(id => is_split and cluster[id].zone != cluster[me].zone))
    message = nodes[i].speak(far, now)
    for edit node in nodes {
      if not far.has(node.resolver.me) { node.listen(me, message) }
    }
  }
}

fn main() {
  // The witness bars a loser's id for good, so each id ends with the number of the node's start.
  cluster = Map.of_pairs([
    (Text("east-a.1"), Member { zone: "east" }),
    (Text("west-a.1"), Member { zone: "west" }),
    (Text("west-b.1"), Member { zone: "west" }),
  ])

  settings = Settings { voters: :zones, tie_breaker: :witness }
  var nodes =
    cluster.keys().map(id => Node { resolver: Resolver.new(id, settings), members: cluster })
  var witness = Witness.new()
  start = Clock.monotonic()
  for second in 0..70 {
    now = start + second * 1s
    gossip(edit nodes, cluster, second >= 5, now)
    for edit node in nodes {
      if not node.is_running { continue }
      me = copy node.resolver.me
      before = copy node.resolver.verdict
      node.tick(edit witness, now)
      if node.resolver.verdict is some(verdict) and before != verdict {
        Console.print("{second.zero_pad(2)}s {me}  {verdict}")
      }
    }
  }
}
