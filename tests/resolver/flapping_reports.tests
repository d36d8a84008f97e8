// Tests whom a node's reports name as flapping, and whether they still hear them.
import /splitbrain { Id, Report, Resolver, Settings }
import /src/helpers { all_up, at, cuts, names, reports_of }

// Node a's reports, if at each of these times its detector can't hear those members.
fn reports_at(surveys: [(Duration, Str)], settings: Settings = Settings {}) -> List<Report> {
  var node = Resolver.new("a", settings)
  surveys.map(((elapsed, unheard)) => node.report(all_up("a b c"), names(unheard), at(elapsed)))
}

fn flapping_after(surveys: [(Duration, Str)], settings: Settings = Settings {}) -> Set<Id> {
  reports_at(surveys, settings)[surveys.size - 1].flapping
}

// Reads the whole history of one member, which has whether it was heard in each second so far.
fn flaps_by_history(heard: [Bool], steady_for: Int) -> Bool {
  var changes = List<Int>()
  for second in 1..heard.size {
    if heard[second] != heard[second - 1] { changes.push(second) }
  }

  // Going back from now, every spell has to be short, as far as a recovery that follows a loss.
  var end = heard.size - 1
  for i, start in reverse changes {
    if end - start >= steady_for { return false }
    if heard[start] and 0 < i < changes.size - 1 { return true }
    end = start
  }

  false
}

// Whom node a's next report doesn't hear, after a call with these reports. The last two members
// flap for it, and its detector has got the last one back.
fn unheard_next(
  ids: Str,
  reports: Str,
  flapping: Str,
  settings: Settings = Settings {},
) -> Set<Id> {
  var node = Resolver.new("a", settings)
  members = all_up(ids)
  flappers = Set.of(members.keys().last_items(2))
  for unheard in [names(""), flappers, names("")] { _ = node.report(members, unheard, at(0s)) }
  var latest = reports_of(cuts(reports), members, cuts(flapping))
  latest["a"] = node.report(members, flappers, at(0s))
  _ = node.observe(members, latest, at(0s))
  next = node.report(members, names(flappers.keys()[0]), at(1s))
  expect next.flapping == flappers
  next.unheard
}

type Seconds = Int where 0 <= it <= 5

test "a member flaps if it's lost again less than steady_for after it came back" {
  expect flapping_after([(0s, ""), (1s, "c"), (1h, "")]).is_empty()
  expect flapping_after([(0s, ""), (1s, "c"), (1h, ""), (1h + 15s - 1us, "b c")]) == names("c")
  expect flapping_after([(0s, ""), (1s, "c"), (1h, ""), (1h + 15s, "b c")]).is_empty()
}

test "not having heard a member yet doesn't count toward its flapping" {
  expect flapping_after([(0s, "c"), (1s, ""), (2s, "c")]).is_empty()
  expect flapping_after([(0s, "c"), (1s, ""), (2s, "c"), (3s, ""), (4s, "c")]) == names("c")
}

test "flapping ends once the detector has said the same for steady_for, heard or unheard" {
  said = each("", "c")
  surveys: List<(Duration, Str)> = [(0s, ""), (1s, "c"), (2s, ""), (3s, "c"), (4s, ""), (4s, said)]
  next = each("", "c")
  expect flapping_after(surveys + [(19s - 1us, next)]) == names("c")
  expect flapping_after(surveys + [(19s, next)]).is_empty()
}

test "a node doesn't name itself or a stranger as flapping, nor anyone if steady_for is zero" {
  surveys: List<(Duration, Str)> = [(0s, ""), (0s, "a c x"), (0s, ""), (0s, "a c x")]
  expect flapping_after(surveys) == names("c")
  expect flapping_after(surveys, Settings { steady_for: 0s }).is_empty()
}

test "a member's flapping is forgotten when it leaves the list" {
  var node = Resolver.new("a")
  for unheard in ["", "c", "", "c"] { _ = node.report(all_up("a c"), names(unheard), at(0s)) }
  expect node.report(all_up("a"), names("c"), at(1s)).flapping.is_empty()
  for unheard in ["c", "", "c"] {
    expect node.report(all_up("a c"), names(unheard), at(2s)).flapping.is_empty()
  }
}

test "a report names a member just when its whole history says that it flaps" (
  spells: [(Bool, Seconds); 16],
  steady_for: Seconds,
) {
  var node = Resolver.new("a", Settings { steady_for: steady_for * 1s }), heard = List<Bool>()
  for (is_heard, seconds) in spells {
    for _ in 0..seconds {
      heard.push(is_heard)
      report =
        node.report(all_up("a b"), names(if is_heard { "" } else { "b" }), at(heard.size * 1s))
      expect report.flapping.has("b") == flaps_by_history(heard, steady_for)
      expect report.hears("b") == (is_heard and not report.flapping.has("b"))
    }
  }
}

test "a report hears its flapping members again only if nobody could win without those links" {
  // b, d and e could win, though b is the only one to have reported.
  expect unheard_next("a b c d e", "b: c", each("b:", "b: b x")) == names("d e")

  // d's report is old, and counts whether it doesn't hear e or only names it.
  expect unheard_next("a b c d e", "b: c, c: d e, d: e", "b:") == names("d")
  expect unheard_next("a b c d e", "b:, c:, d:", "b: c, c: d e, d: e") == names("d")
}

test "a tie is a chance to win without the flapping links if it has the lowest name or a witness" {
  // Only c and d hear each other.
  reports = "b: a c d"
  expect unheard_next("a b c d", reports, "b:") == names("c")
  expect unheard_next("a b c d", reports, "b:", Settings { tie_breaker: :witness }) == names("c d")
  expect unheard_next("a b c d", "b: c d, c: d", "b:") == names("c d")
}

test "a second pick counts as a chance to win without the flapping links" {
  // The first pick is zone a, and the second has the other two zones.
  reports = "a2: b c, a3: b c"
  expect unheard_next("a a2 a3 b c", reports, "a2:", Settings { voters: :zones }) == names("b c")
}
