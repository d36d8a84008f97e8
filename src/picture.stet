// What has to hold still before a node decides.
import ./cluster { Id, Members, Reports }

pub data Picture { members: Members, reports: Reports }

// Keeps only what members say about other members, so that noise can't restart the settling period.
pub fn Picture.of(members: Members, reports: Reports) -> Picture {
  claim result.shows(members, reports)

  var kept = Map<Id, Set<Id>>()
  for observer, unheard in reports {
    invariant every id: Id {
      kept.has(id) == (members.has(id) and reports.has(id) and not _rest.has(id))
    }

    invariant every done, cut in kept {
      every id: Id { cut.has(id) == is_cut(members, reports, done, id) }
    }

    if members.has(observer) {
      kept[observer] = unheard.filter(id => id != observer and members.has(id))
    }
  }

  Picture { members, reports: kept }
}

// A node without a report of its own doesn't know that all is well.
pub fn Picture.is_healthy(self, me: Str) -> Bool {
  @reports.has(me) and @reports.all((_, unheard) => unheard.is_empty())
}

pub fn Picture.is_complete(self) -> Bool { @members.all((id, _) => @reports.has(id)) }

pub spec fn Picture.shows(self, members: Members, reports: Reports) -> Bool {
  identical(@members, members)
    and (every observer: Id {
      @reports.has(observer) == (members.has(observer) and reports.has(observer))
    })
    and every observer, unheard in @reports {
      every id: Id { unheard.has(id) == is_cut(members, reports, observer, id) }
    }
}

// One member reports that it can't hear another.
pub spec fn is_cut(members: Members, reports: Reports, observer: Str, id: Str) -> Bool {
  members.has(observer)
    and members.has(id)
    and id != observer
    and reports.get(observer) is some(unheard)
    and unheard.has(id)
}
