// Prints how long it takes to keep a takeover's time in a cluster of 2,000, and to follow members
// that start again.
import splitbrain { Members, Reports, Resolver, Settings, Voters }
import /test/large { WrongVerdict, cluster_of, id_of, size }

// Each member that begins to leave gives the node another list.
fn see_members_leave(
  edit node: Resolver,
  members: Members,
  reports: Reports,
  now: MonotonicTime,
  count: Int,
) {
  var list = copy members
  for n in size - count..size {
    list[id_of(n)].status = :leaving
    _ = node.observe(list, reports, now)
  }
}

// The node stays by the first reports, and then by the last. Its takeover has to keep its time.
fn check_kept(title: Str, members: Members, first: Reports, last: Reports, leavers: Int) {
  for voters in Voters.all {
    var node = Resolver.new(id_of(0), Settings { voters })
    start = Clock.monotonic()
    var longest = 0s
    for (elapsed, is_first) in [(0s, true), (10s, true), (20s, false), (30s, false)] {
      if elapsed == 20s {
        see_members_leave(edit node, members, first, start + 15s, leavers)
      }

      began = Clock.monotonic()
      _ = if is_first {
        node.observe(members, first, start + elapsed)
      } else {
        node.observe(members, last, start + elapsed)
      }

      longest = max(longest, Clock.monotonic() - began)
    }

    Console.print("{members.size} {title}, by {voters}: {longest.ms()} ms at most")
    if node.verdict?.takeover?.at != start + 60s { fail WrongVerdict { expected_to_stay: title } }
  }
}

// Each member reports once, and then again after each of that many changes.
fn check_changes(
  title: Str,
  members: Members,
  changes: Int,
  unheard_by: fn(Int, Int) -> Set<Text>,
  leavers: Int = 0,
) {
  var first = Reports(), last = Reports()
  for n, id in members.keys() {
    var speaker = Resolver.new(id, Settings { steady_for: 0s })
    for change in 0..=changes {
      last[id] = speaker.report(members, unheard_by(n, change), Clock.monotonic())
      if change == 0 { first[id] = last[id] }
    }
  }

  check_kept(title, members, first, last, leavers)
}

// The lost members' last reports come from one run after another. Only the first restart is a
// change.
fn check_restarts(members: Members, far: Set<Text>) {
  var node = Resolver.new(id_of(0)), reports = Reports(), longest = 0s
  start = Clock.monotonic()
  for elapsed in [0s, 5s, 10s, 15s] {
    for id, _ in members {
      if elapsed > 0s and not far.has(id) { continue }
      var speaker = Resolver.new(id)
      reports[id] = speaker.report(members, if far.has(id) { Set() } else { far }, start + elapsed)
    }

    began = Clock.monotonic()
    reports[id_of(0)] = node.report(members, far, start + elapsed)
    _ = node.observe(members, reports, start + elapsed)
    longest = max(longest, Clock.monotonic() - began)
  }

  title = "split, with the lost members starting again"
  Console.print("{members.size} {title}: {longest.ms()} ms at most")
  if node.verdict?.takeover?.at != start + 65s { fail WrongVerdict { expected_to_stay: title } }
}

fn main() {
  members = cluster_of(size)
  far = Set.of(members.keys()[size / 2 + 20..])
  check_changes("split, with a skipped report from all", members, 2, (n, change) => {
    if change == 1 { far.union(Set.of([id_of((n + 1) % 1000)])) } else { far }
  })

  check_changes(
    "split, with a glimpse of each lost member and 30 more lists",
    members,
    2,
    (n, change) => if change == 1 and n == 1 { Set() } else { far },
    leavers: 30,
  )

  check_restarts(members, far)
  loser = Set.of([id_of(2)])
  check_changes("with a loser that stops", members, 1, (n, change) => {
    if n == 1 or change == 1 { loser } else { Set() }
  })
}
