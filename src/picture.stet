// What has to hold still before a node decides.
import ./cluster { Cuts, Id, Members }
import ./report { Reports, Stamp }

// The stamps show a change that was undone before its report arrived.
pub data Picture { members: Members, cuts: Cuts, stamps: Map<Id, Stamp> }

// Keeps only what members say about other members, so that noise can't restart the settling period.
pub fn Picture.of(members: Members, reports: Reports) -> Picture {
  claim result.shows(members, reports)

  ids = Set.of(members.keys())
  var kept = Map<Id, Set<Id>>(), stamps = Map<Id, Stamp>()
  for observer, report in reports {
    invariant every id: Id {
      kept.has(id) == (members.has(id) and reports.has(id) and not _rest.has(id))
    }

    invariant every done, cut in kept {
      every id: Id { cut.has(id) == is_cut(members, reports, done, id) }
    }

    invariant every id: Id {
      stamps.get(id) == if kept.has(id) { reports.get(id)?.stamp } else { none }
    }

    if members.has(observer) {
      kept[observer] = ids.filter(id => id != observer and not report.hears(id))
      stamps[observer] = report.stamp
    }
  }

  Picture { members, cuts: kept, stamps }
}

// Whether the two are the same, but for these members' own reports.
pub fn Picture.is_like(self, other: Picture, but_for: Set<Id>) -> Bool {
  @members == other.members and @members.all((id, _) => {
    but_for.has(id)
      or (@stamps.get(id) == other.stamps.get(id) and @cuts.get(id) == other.cuts.get(id))
  })
}

// A node without a report of its own doesn't know that all is well.
pub fn Picture.is_healthy(self, me: Str) -> Bool {
  @cuts.has(me) and @cuts.all((_, unheard) => unheard.is_empty())
}

pub fn Picture.is_complete(self) -> Bool { @members.all((id, _) => @cuts.has(id)) }

pub spec fn Picture.shows(self, members: Members, reports: Reports) -> Bool {
  identical(@members, members)
    and (every observer: Id {
      @cuts.has(observer) == (members.has(observer) and reports.has(observer))
    })
    and (every observer: Id {
      @stamps.get(observer)
        == if members.has(observer) { reports.get(observer)?.stamp } else { none }
    })
    and every observer, unheard in @cuts {
      every id: Id { unheard.has(id) == is_cut(members, reports, observer, id) }
    }
}

// One member's report shows that it can't hear another.
pub spec fn is_cut(members: Members, reports: Reports, observer: Str, id: Str) -> Bool {
  members.has(observer)
    and members.has(id)
    and id != observer
    and reports.get(observer) is some(report)
    and not report.hears(id)
}
