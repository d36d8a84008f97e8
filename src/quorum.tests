import ./cluster { Member, Status }

fn all_up(ids: Str) -> Members { Map.of(ids.words().list(), id => (Text(id), Member {})) }

fn names(words: Str) -> Set<Text> { Set.of(words.words().map(word => Text(word))) }

test "the larger side wins, even without the lowest id" {
  expect count_members(all_up("a b c"), names("b c")).wins_by_name()
  expect not count_members(all_up("a b c"), names("a")).wins_by_name()
}

test "the lowest id breaks a tie, wherever it's listed" {
  members = all_up(each("a b c d", "d c b a"))
  expect count_members(members, names("d a")).wins_by_name()
  expect not count_members(members, names("b c")).wins_by_name()
}

test "a member that's joining or leaving counts against a side, and never for it" {
  var members = all_up("a b c")
  members["c"].status = each(Status.joining, Status.leaving)
  expect count_members(members, names("b c")) == Tally { ours: names("b"), theirs: names("a") }
  expect count_members(members, names("a")) == Tally { ours: names("a"), theirs: names("b c") }
}

test "no votes at all is not a tie" {
  tally = count_members(all_up(""), names("a"))
  expect not tally.is_tie() and not tally.wins_by_name()
}
