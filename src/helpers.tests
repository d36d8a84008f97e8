// Short ways to write down a cluster.
import ./cluster { Cuts, Id, Member, Members }
import ./report { Report, Reports }

pub fn names(words: Str) -> Set<Text> { Set.of(words.words().map(word => Text(word))) }

// Each member is up, and its zone is the first letter of its id.
pub fn all_up(ids: Str) -> Members {
  Map.of(ids.words().list(), id => (Text(id), Member { zone: id.first_bytes(1) }))
}

// In "a: b c, b:", a can't hear b or c, b hears everyone, and nobody else has reported.
pub fn cuts(text: Str) -> Cuts {
  var reports = Map<Id, Set<Id>>()
  for report in text.split(',') {
    (observer, unheard) = report.cut(':')
    reports[observer.trim()] = names(unheard else panic("a report needs a colon"))
  }

  reports
}

// The reports of nodes that all have this list. They all have the same stamp.
pub fn reports_of(unheard: Cuts, members: Members, flapping: Cuts = Map()) -> Reports {
  Map.of(unheard.keys(), id => {
    (id, Report.first(members, unheard[id], at(0s), flapping.get(id) else Set<Id>()))
  })
}

// The time that long after a test's start.
pub fn at(elapsed: Duration) -> MonotonicTime { MonotonicTime.distant_past() + 24h + elapsed }
