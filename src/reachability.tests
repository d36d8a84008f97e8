import ./helpers { all_up, cuts, names }

fn seen_by(me: Str, members: Members, text: Str) -> Sides {
  reports = cuts(text)
  find_sides(find_in_touch(me, members, reports), members, reports)
}

fn sides(ours: Str, singled_out: Str = "", lost: Str = "") -> Sides {
  Sides { ours: names(ours), singled_out: names(singled_out), lost: names(lost) }
}

test "old reports from across a split are ignored, whatever they say" {
  stale = each("", ", c:, d:", ", c: a, d: b c")
  expect seen_by("a", all_up("a b c d"), "a: c d, b: c d{stale}") == sides("a b", lost: "c d")
}

test "a member that hears nobody is singled out, and thinks that it's alone" {
  expect seen_by("b", all_up("a b c"), "a: b c, b:, c:") == sides("b c", singled_out: "a")
  expect seen_by("a", all_up("a b c"), "a: b c, b:, c:") == sides("a", lost: "b c")
}

test "a member that nobody hears is lost, and singles itself out" {
  expect seen_by("b", all_up("a b c"), "a:, b: a, c: a") == sides("b c", lost: "a")
  expect seen_by("a", all_up("a b c"), "a:, b: a, c: a") == sides("b c", singled_out: "a")
}

test "one broken link costs only its end with the higher id, whoever is asked" {
  reports = each("a: b, b: a, c:", "a: b, b:, c:", "c:, b: a, a:")
  members = all_up(each("a b c", "c b a"))
  expect seen_by(each("a", "b", "c"), members, reports) == sides("a c", singled_out: "b")
}

test "a member that's up is kept ahead of one that's joining" {
  var members = all_up("a b c")
  members["a"].status = :joining
  expect seen_by("c", members, "a: b, b: a, c:") == sides("b c", singled_out: "a")
}

test "a bridge between two groups goes with the larger" {
  reports = "a: d e f, b: d e f, c:, d: a b, e: a b, f: a b"
  expect seen_by(each("a", "c", "f"), all_up("a b c d e f"), reports)
    == sides("c d e f", singled_out: "a b")
}

test "a member without a report is in touch, but vouches for nobody" {
  expect find_in_touch("a", all_up("a b c"), cuts("a: c")) == names("a b")
}

test "strangers, and a node's report of itself, count for nothing" {
  expect seen_by("a", all_up("a b c"), "a: a b x, b:, c:, x: a") == sides("a c", singled_out: "b")
}
