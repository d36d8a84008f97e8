import ./helpers { names }

fn Witness.grants(edit self, ours: Str, theirs: Str) -> Bool {
  @answer(Request { ours: names(ours), theirs: names(theirs) }).is_granted
}

test "the first side to ask wins, however often either asks again" {
  var witness = Witness.new()
  for _ in 0..2 {
    expect witness.grants("c d", "a b")
    expect not witness.grants("a b", "c d")
  }
}

test "the winners can split again" {
  var witness = Witness.new()
  expect witness.grants("a b", "c d")
  expect witness.grants("b", "a")
  expect not witness.grants("a", "b")
}

test "a newcomer that the winners never listed doesn't give the losers another chance" {
  var witness = Witness.new()
  expect witness.grants("a", "b")
  expect not witness.grants("b newcomer", "a")
}

test "a witness that's saved and loaded remembers whom it barred" {
  var witness = Witness.new()
  expect witness.grants("a", "b")
  var loaded = json.decode<Witness>(json.encode(witness))
  expect not loaded.grants("b", "a")
}

test "a file that isn't a witness doesn't load as a new one" {
  expect json.try_decode<Witness>(each("\{}", `{"barred":null}`)) is none
}
