// Two data centers lose the link between them, and a witness at a third site breaks the tie. The
// network and the clock are made up, so this runs at once. `Node.tick` is what a real node does.
import splitbrain { Member, Members, Reports, Resolver, Settings, Witness }

type Node { resolver: Resolver, members: Members, is_running: Bool = true }

fn Node.tick(edit self, reports: Reports, edit witness: Witness, now: MonotonicTime) {
  verdict = @resolver.observe(@members, reports, now)
  match verdict.action {
    :stay | :wait => {}
    :stop => @is_running = false
    // A real node sends the request over the network, and keeps ticking until the answer comes.
    :ask_witness(request) => @resolver.hear_witness(witness.answer(request))
  }

  if verdict.takeover is some(takeover) and takeover.is_due {
    // They have stopped by now, so this is where to move their work and remove them.
    @members.retain((id, _) => not takeover.from.has(id))
  }
}

// A node only gets fresh reports from its own side. The others' still say that all is well.
fn reports_in(zone: Str, cluster: Members, is_split: Bool) -> Reports {
  far = Set.of(cluster.keys().filter(id => is_split and cluster[id].zone != zone))
  Map.of(cluster.keys(), id => (id, if far.has(id) { Set<Text>() } else { far }))
}

fn main() {
  // The witness bars a loser's id for good, so each id ends with the number of the node's start.
  cluster = Map.of_pairs([
    (Text("east-a.1"), Member { zone: "east" }),
    (Text("west-a.1"), Member { zone: "west" }),
    (Text("west-b.1"), Member { zone: "west" }),
  ])

  settings = Settings { voters: :zones, tie_breaker: :witness }
  var nodes =
    cluster.keys().map(id => Node { resolver: Resolver.new(id, settings), members: cluster })
  var witness = Witness.new()
  start = Clock.monotonic()
  for second in 0..70 {
    for edit node in nodes {
      if not node.is_running { continue }
      me = copy node.resolver.me
      before = copy node.resolver.verdict
      node.tick(
        reports_in(cluster[me].zone, cluster, second >= 5),
        edit witness,
        start + second * 1s,
      )
      if node.resolver.verdict is some(verdict) and before != verdict {
        Console.print("{second.zero_pad(2)}s {me}  {verdict}")
      }
    }
  }
}
