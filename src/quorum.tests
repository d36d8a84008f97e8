import ./cluster { Status }
import ./helpers { all_up, names }

test "the larger side wins, even without the lowest id" {
  expect count_members(all_up("a b c"), names("b c")).wins_by_name()
  expect not count_members(all_up("a b c"), names("a")).wins_by_name()
}

test "the lowest id breaks a tie, wherever it's listed" {
  members = all_up(each("a b c d", "d c b a"))
  expect count_members(members, names("d a")).wins_by_name()
  expect not count_members(members, names("b c")).wins_by_name()
}

test "a member that's joining or leaving counts against a side, and never for it" {
  var members = all_up("a b c")
  members["c"].status = each(Status.joining, Status.leaving)
  expect count_members(members, names("b c")) == Tally { ours: names("b"), theirs: names("a") }
  expect count_members(members, names("a")) == Tally { ours: names("a"), theirs: names("b c") }
}

test "no votes at all is not a tie" {
  tally = count_members(all_up(""), names("a"))
  expect not tally.is_tie() and not tally.wins_by_name()
}

test "two small zones outvote a large one" {
  members = all_up("a1 a2 a3 b1 c1")
  expect count_zones(members, names("b1 c1")) == Tally { ours: names("b c"), theirs: names("a") }
  expect count_zones(members, names("a1 a2 a3")) == Tally { ours: names("a"), theirs: names("b c") }
}

test "a zone that's cut in two goes to its larger part, or else to its lowest id" {
  members = all_up("a1 a2 a3 b1 b2")
  expect count_zones(members, names("a2 a3 b2")) == Tally { ours: names("a"), theirs: names("b") }
  expect count_zones(members, names("a1 b1")) == Tally { ours: names("b"), theirs: names("a") }
}

test "a zone that's only joining counts against the other side, and not for its own" {
  var members = all_up("a1 b1 c1")
  members["c1"].status = :joining
  expect count_zones(members, names("b1 c1")) == Tally { ours: names("b"), theirs: names("a") }
  expect count_zones(members, names("a1")) == Tally { ours: names("a"), theirs: names("b c") }
}
