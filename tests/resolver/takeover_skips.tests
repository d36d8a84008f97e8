// Tests whether a takeover keeps its time when the node skips some of another's reports.
import json
import /splitbrain { Report, Reports, Resolver, Takeover, running }
import /src/helpers { all_up, at, cuts, names, reports_of }

// When a is to take over from c. It gets two of b's reports, and `hide` makes those in between.
fn due_after_skipping(hide: fn(edit Resolver), resend: fn(Report) -> Report) -> MonotonicTime? {
  var node = Resolver.new("a"), speaker = Resolver.new("b")
  members = all_up("a b c")
  var reports = reports_of(cuts("a: c"), members)
  reports["b"] = resend(speaker.report(members, names("c"), at(0s)))
  for elapsed in [0s, 10s] { _ = node.observe(members, reports, at(elapsed)) }
  hide(edit speaker)
  reports["b"] = resend(speaker.report(members, names("c"), at(20s)))
  _ = node.observe(members, reports, at(20s))
  node.observe(members, reports, at(30s)).takeover?.at
}

fn Resolver.misses(edit self, unheard: Str) {
  _ = @report(all_up("a b c"), names(unheard), at(15s))
}

type Standing = unheard | unlisted

test "a takeover keeps its time over skipped reports, unless one of them heard its member" {
  (unheard, due_at) = each(("a c", 60s), ("a", 80s), ("", 80s))
  expect due_after_skipping(
    b => b.misses(unheard),
    report => json.decode<Report>(json.encode(report)),
  ) == at(due_at)
}

test "a takeover loses its time if a node has started again, and so may have heard its member" {
  expect due_after_skipping(b => b = Resolver.new("b"), report => report) == at(80s)
}

test "a takeover loses its time over skipped reports that don't say since when its member is unheard" {
  expect due_after_skipping(
    b => b.misses("a c"),
    report => json.decode<Report>(json.encode(report).replace("unheard_since", "ignored")),
  ) == at(80s)
}

test "a takeover loses its time if a report's count jumps from the lowest Int to the highest" {
  expect due_after_skipping(
    b => b.misses(""),
    report => {
      count = if report.stamp.changes == 0 { Int.min_value() } else { Int.max_value() }
      text =
        json.encode(report).replace("\"changes\":{report.stamp.changes}", "\"changes\":{count}")
      json.decode<Report>(text)
    },
  ) == at(80s)
}

test "a takeover keeps its time over a skipped report from a node that has removed its member" {
  var a = running("a"), b = running("b"), reports = Reports()
  members = all_up("a b c")
  later_list = all_up(each("a b", "a b c"))
  for second in 0..=72 {
    now = at(second * 1s)
    unheard = names(if second == 61 { "b c" } else { "c" })
    report = a.report(if second <= 60 { members } else { later_list }, unheard, now)
    if second != 61 { reports["a"] = json.decode<Report>(json.encode(report)) }
    reports["b"] = b.report(members, names("c"), now)
    expect b.observe(members, reports, now).action
      == if second is 0..=9 | 62..=71 { :wait } else { :stay }
  }

  expect b.verdict?.takeover == Takeover { from: names("c"), at: at(60s), is_due: true }
}

// c is dead, and x is a joiner that's never heard.
test "a member that's never heard keeps its takeover's time, however the skipped lists change" (
  skipped: [(Standing, Standing, Bool); 4],
  last: Standing,
) {
  var node = Resolver.new("a"), speaker = Resolver.new("b")
  members = all_up("a b c")
  var reports = reports_of(cuts("a: c"), members)
  reports["b"] = speaker.report(members, names("c"), at(0s))
  for elapsed in [0s, 10s] { _ = node.observe(members, reports, at(elapsed)) }
  for (c, x, hears_a) in skipped[..] + [(last, Standing.unlisted, true)] {
    var list = all_up("a b c x")
    if c == :unlisted { list.swap_remove("c") }
    if x == :unlisted { list.swap_remove("x") }
    unheard = names(if hears_a { "c x" } else { "a c x" })
    reports["b"] = speaker.report(list, unheard, at(100s))
  }

  // By now a no longer flaps for b.
  reports["b"] = speaker.report(reports["b"].members, names("c"), at(200s))
  for elapsed in [200s, 210s] { _ = node.observe(members, reports, at(elapsed)) }
  expect node.verdict?.takeover?.at == at(60s)
}
