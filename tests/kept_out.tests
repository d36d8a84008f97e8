// Looks for a takeover that keeps its time though one of its members could have been told to stay.
// A node is shown a few pictures in turn, and each of those members every mix of the reports in
// them.
import splitbrain { Members, Report, Reports, Resolver, Settings, Verdict, Voters }
import /src/helpers { all_up, at }
import ./support/links { Fault, FaultKind, Links }

const ids: List<Text> = ["a1", "a2", "b1", "c1", "d1"]

// Each member makes its next report, and doesn't hear those that have stopped.
fn survey(edit speakers: List<Resolver>, faults: [Fault], stopped: Set<Text>) -> Reports {
  var down = Links(), reports = Reports()
  for fault in faults { down.add_all(fault.links(ids.join(" "))) }
  for edit speaker in speakers {
    me = copy speaker.me
    unheard = stopped.union(Set.of(ids.filter(id => down.has((me, id)))))
    reports[me] = speaker.report(everyone(), unheard, at(0s))
  }

  reports
}

fn everyone() -> Members { all_up(ids.join(" ")) }

fn Resolver.settles_on(edit self, reports: Reports, start: Duration) -> Verdict {
  _ = @observe(everyone(), reports, at(start))
  @observe(everyone(), reports, at(start + 10s))
}

// A lost member may have gone on to hear everyone.
fn mixes_of(rounds: [Reports], lost: Set<Text>) -> List<Reports> {
  var mixes: List<Reports> = [Reports()]
  for id in ids {
    var versions = Map.of(rounds, reports => (reports[id].unheard.keys().sorted(), reports[id]))
    if lost.has(id) { versions[[]] = Report.first(everyone(), Set(), at(0s)) }
    var longer = List<Reports>()
    for edit mix in mixes {
      for _, report in versions {
        mix[id] = report
        longer.push(mix)
      }
    }

    mixes = longer
  }

  mixes
}

// Each brief fault comes and goes, and the node may skip its reports. Then the members that are
// taken over may stop. Returns whether the takeover kept its time.
fn check(voters: Voters, lasting: [Fault], brief: [(Fault, Bool)], do_they_stop: Bool) -> Bool {
  settings = Settings { voters, steady_for: 0s }
  var node = Resolver.new("a1", settings), speakers = ids.map(id => Resolver.new(id, settings))
  var rounds: List<Reports> = [survey(edit speakers, lasting, Set())]
  first = node.settles_on(rounds[0], 0s).takeover else return false
  for (fault, is_skipped) in brief {
    reports = survey(edit speakers, lasting + [fault], Set())
    if not is_skipped { _ = node.observe(everyone(), reports, at(20s)) }
    rounds.push(reports)
  }

  last = survey(edit speakers, lasting, if do_they_stop { first.from } else { Set() })
  rounds.push(last)
  verdict = node.settles_on(last, 30s)
  if verdict.takeover?.at != first.at { return false }

  :voted(vote) = verdict.reason else panic("a takeover comes with a vote")
  for mix in mixes_of(rounds, if last == rounds[0] { Set() } else { vote.sides.lost }) {
    for id in first.from {
      var member = Resolver.new(id, settings)
      expect member.settles_on(mix, 0s).action != :stay
    }
  }

  true
}

test "no mix of the reports in between lets a member stay, if its takeover keeps its time" (
  voters: Voters,
  lasting: [Fault; 2],
  brief: [(Fault, Bool); 2],
  do_they_stop: Bool,
) {
  _ = check(voters, lasting, brief, do_they_stop)
}

test "no brief fault lets a member with a broken link stay, if its takeover keeps its time" {
  lasting = Fault {
    kind: each(FaultKind.deaf_to_peer, FaultKind.parted_from_peer),
    node: 3,
    peer: 4,
  }

  do_they_stop = each(true, false)
  var kept = 0
  for kind in FaultKind.all {
    for node in 0..5 {
      for peer in 0..5 {
        if check(:members, [lasting], [(Fault { kind, node, peer }, false)], do_they_stop) {
          kept += 1
        }
      }
    }
  }

  expect kept > 0
}
