// Tests reports as JSON, and those that earlier versions wrote.
import json
import /splitbrain { Id, Members, Report, Resolver }
import /src/helpers { all_up, at, cuts, names, reports_of }

test "a report survives being written as JSON" (members: Members, unheard: [Set<Id>; 2]) {
  var node = Resolver.new("a")
  for ids in unheard {
    report = node.report(members, ids.union(Set.of(members.keys().first_items(1))), at(0s))
    expect json.decode<Report>(json.encode(report)) == report
  }
}

test "a report with every field loads, and is written back as the same text" {
  text = `{"members":{"a":{"status":"up","zone":""},"c":{"status":"up","zone":""}},"unheard":["c"],"stamp":{"started":"100","changes":3},"flapping":["c"],"unheard_since":{"c":3},"unlisted_since":0,"timed_runs":{"c":""},"restless_runs":{"c":"200"}}`
  expect json.encode(json.decode<Report>(text)) == text
}

test "a report doesn't grow with the members that have been removed" {
  var node = Resolver.new("a"), sizes = List<Int>()
  for n in 1000..1200 {
    members = all_up("a b x{n}")
    var reports = reports_of(cuts("b: x{n}"), members)
    for step, unheard in ["", "", "", "x{n}", "x{n}"] {
      now = at(n * 1m + step * 10s)
      reports["x{n}"] = Report.first(members, Set(), at(n * 1m + min(step, 2) * 1s))
      reports["a"] = node.report(members, names(unheard), now)
      _ = node.observe(members, reports, now)
    }

    sizes.push(json.encode(node.report(all_up("a b"), Set(), at(n * 1m + 50s))).size)
  }

  // Only the counts get longer.
  expect sizes.all(size => size <= sizes[0] + 6)
}

test "a report's flapping names survive JSON, and one from before there were any names nobody" {
  var node = Resolver.new("a")
  for second, unheard in ["", "c", ""] {
    _ = node.report(all_up("a b c"), names(unheard), at(second * 1s))
  }

  report = node.report(all_up("a b c"), names("c"), at(3s))
  expect json.decode<Report>(json.encode(report)).flapping == names("c")

  earlier = json.decode<Report>(
    `{"members":{"a":{"status":"up","zone":""},"b":{"status":"up","zone":""}},"unheard":["b"],"stamp":{"started":"576460754687288899","changes":0}}`
  )
  expect earlier.hears("a") and not earlier.hears("b") and earlier.flapping.is_empty()
}

test "a report from before it told of runs or of unlisted nodes loads, and vouches for no more" {
  report = json.decode<Report>(
    `{"members":{"a":{"status":"up","zone":""},"b":{"status":"up","zone":""}},"unheard":["b"],"stamp":{"started":"576460754687288899","changes":3},"flapping":["b"],"unheard_since":{"b":1}}`
  )
  expect report.hears("a") and report.flapping == names("b") and report.has_not_heard_since("b", 1)
  expect report.has_not_heard_since("c", 3) and not report.has_not_heard_since("c", 2)
}
