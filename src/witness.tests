import ./helpers { names }

fn Witness.allows(edit self, ours: Str, theirs: Str) -> Bool {
  @answer(Request { ours: names(ours), theirs: names(theirs) }).is_granted
}

test "the first side to ask wins, however often either asks again" {
  var witness = Witness.new()
  for _ in 0..2 {
    expect witness.allows("c d", "a b")
    expect not witness.allows("a b", "c d")
  }
}

test "the winners can split again" {
  var witness = Witness.new()
  expect witness.allows("a b", "c d")
  expect witness.allows("b", "a")
  expect not witness.allows("a", "b")
}

test "a newcomer that the winners never listed doesn't give the losers another chance" {
  var witness = Witness.new()
  expect witness.allows("a", "b")
  expect not witness.allows("b newcomer", "a")
}

test "a tie that has losers on both sides still gets one winner" {
  var witness = Witness.new()
  expect witness.allows("a b", "c d")
  (first, second) = each(("a c", "b d"), ("b d", "a c"))
  expect witness.allows(first, second)
  expect not witness.allows(second, first)
  expect not witness.allows("c d", "a b")
}

test "a request with nobody of its own is refused, and spoils no later tie" {
  var witness = Witness.new()
  expect not witness.allows(each("", "a"), "a b")
  expect witness.allows("a", "b")
}

test "asking again doesn't make the witness grow" {
  var witness = Witness.new()
  expect witness.allows("a b", "c d") and witness.allows("b a", "d c")
  expect witness.grants.size == 1
}

type Place = left | right | unlisted

test "whatever ties came before, among whichever members, exactly one side wins" (
  ties: [[Place; 5]; 12],
) {
  var witness = Witness.new()
  for places in ties {
    var left = "", right = ""
    for id, place in places {
      if place == :left { left += " {id}" } else if place == :right { right += " {id}" }
    }

    if left.is_empty() or right.is_empty() { continue }
    expect witness.allows(left, right) != witness.allows(right, left)
  }
}

test "a witness that's saved and loaded remembers whom it barred" {
  var witness = Witness.new()
  expect witness.allows("a", "b")
  var loaded = json.decode<Witness>(json.encode(witness))
  expect not loaded.allows("b", "a")
}

test "a witness that's saved and loaded remembers its grants" {
  var witness = Witness.new()
  expect witness.allows("a b", "c d") and witness.allows("a c", "b d")
  var loaded = json.decode<Witness>(json.encode(witness))
  expect not loaded.allows("b d", "a c")
}

test "any witness, request and answer are the same after they're written and read" (
  requests: [Request; 4],
) {
  var witness = Witness.new()
  for request in requests {
    answer = witness.answer(json.decode<Request>(json.encode(request)))
    expect answer.request == request
    expect json.decode<Answer>(json.encode(answer)) == answer
    expect json.decode<Witness>(json.encode(witness)) == witness
  }
}

test "a file that has lost its grants, or has rival ones, doesn't load" {
  grants = each("", `,"grants":[{"ours":["a"],"theirs":["b"]},{"ours":["b"],"theirs":["a"]}]`)
  expect json.try_decode<Witness>(`{"barred":["a","b"]` + grants + "}") is none
}

test "a file that isn't a witness doesn't load as a new one" {
  expect json.try_decode<Witness>(each("\{}", `{"barred":null}`)) is none
}
