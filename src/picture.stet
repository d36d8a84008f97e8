// What has to hold still before a node decides.
import ./cluster { Id, Members, Reports }

pub data Picture { members: Members, reports: Reports }

// Keeps only what members say about other members, so that noise can't restart the settling period.
pub fn Picture.of(members: Members, reports: Reports) -> Picture {
  claim identical(result.members, members)
  claim every observer: Id {
    result.reports.has(observer) == (members.has(observer) and reports.has(observer))
  }

  claim every observer, unheard in result.reports {
    every id: Id { unheard.has(id) == is_cut(members, reports, observer, id) }
  }

  var kept = Map<Id, Set<Id>>()
  for observer, unheard in reports {
    if members.has(observer) {
      kept[observer] = unheard.filter(id => id != observer and members.has(id))
    }
  }

  Picture { members, reports: kept }
}

// A node without a report of its own doesn't know that all is well.
pub fn Picture.is_healthy(self, me: Str) -> Bool {
  @reports.has(me) and @reports.all((_, unheard) => unheard.is_empty())
}

// One member reports that it can't hear another.
pub spec fn is_cut(members: Members, reports: Reports, observer: Str, id: Str) -> Bool {
  members.has(observer)
    and members.has(id)
    and id != observer
    and reports.get(observer) is some(unheard)
    and unheard.has(id)
}
