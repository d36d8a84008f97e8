// Follows what a node's detector says over time, to tell which members flap.
import ./cluster { Id, Members }

// What the detector last said of a member. A change is a flap if it's a loss soon after a recovery,
// or comes soon after another flap.
pub data Link { is_heard: Bool = true, changed_at: MonotonicTime? = none, was_flap: Bool = false }

// A member has no link until it's first heard, since not having heard it yet is no loss.
pub type Links = Map<Id, Link>

// The links once the detector has said this. A member that has left the list is forgotten.
pub fn follow(
  links: Links,
  me: Str,
  members: Members,
  unheard: Set<Id>,
  now: MonotonicTime,
  steady_for: Duration,
) -> Links {
  claim every id: Id {
    result.get(id) == link_after(links, id, me, members, unheard, now, steady_for)
  }

  var next = Links()
  for id, _ in members {
    invariant every done: Id {
      next.get(done)
        == if _rest.has(done) {
          none
        } else {
          link_after(links, done, me, members, unheard, now, steady_for)
        }
    }

    if id == me { continue }
    is_heard = not unheard.has(id)
    if links.get(id) is some(link) {
      next[id] = link.next(is_heard, now, steady_for)
    } else if is_heard {
      next[id] = Link {}
    }
  }

  next
}

pub fn find_flapping(links: Links, now: MonotonicTime, steady_for: Duration) -> Set<Id> {
  claim every id: Id {
    result.has(id) == (links.get(id)?.is_flapping(now, steady_for) == true)
  }

  Set.of(links.filter((_, link) => link.is_flapping(now, steady_for)).keys())
}

pub fn Link.is_flapping(self, now: MonotonicTime, steady_for: Duration) -> Bool {
  @was_flap and @is_unsteady(now, steady_for)
}

// When the detector got the member back, if it was flapping then and has been heard ever since.
pub fn Link.back_since(self) -> MonotonicTime? {
  if @is_heard and @was_flap { @changed_at } else { none }
}

fn Link.next(self, is_heard: Bool, now: MonotonicTime, steady_for: Duration) -> Link {
  if is_heard == @is_heard { return self }
  was_flap = @is_unsteady(now, steady_for) and (@was_flap or not is_heard)
  Link { is_heard, changed_at: now, was_flap }
}

fn Link.is_unsteady(self, now: MonotonicTime, steady_for: Duration) -> Bool {
  @changed_at is some(change) and now < change + steady_for
}

pub spec fn link_after(
  links: Links,
  id: Id,
  me: Str,
  members: Members,
  unheard: Set<Id>,
  now: MonotonicTime,
  steady_for: Duration,
) -> Link? {
  if id == me or not members.has(id) { return none }
  match links.get(id) {
    some(link) => link.next(not unheard.has(id), now, steady_for)
    none => if unheard.has(id) { none } else { Link {} }
  }
}
