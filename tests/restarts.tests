// Follows clusters in which one node keeps starting again under its old id.
import ./fleet { Fleet }
import ./network { one_way }

const five = "a b c d e"

// The node crashes now, and starts again after `down_for`. It then runs for `up_for`.
fn Fleet.bounce(edit self, id: Str, down_for: Duration, up_for: Duration) {
  @crash(id)
  @run_until(@now + down_for)
  @start_again(id)
  @run_until(@now + up_for)
}

// The others never stop, stay from `steady_from` on, and take over from e by `due_by`.
fn Fleet.expect_e_is_outlasted(self, steady_from: Duration = 45s, due_by: Duration = 105s) {
  expect @times_told("a b c d", :stop).is_empty() and @times_told("e", :stay).is_empty()
  for call in @calls.filter(call => call.id != "e") {
    if call.time >= steady_from { expect call.verdict.action == :stay }
    if call.time >= due_by {
      expect "{call.verdict}".starts_with("stay, and take over from e:")
    }
  }
}

test "four nodes outlast a fifth in a crash loop, and take over its work" {
  var fleet = Fleet(five)
  while fleet.now < 600s { fleet.bounce("e", 4s, 4s) }
  fleet.expect_e_is_outlasted()
}

test "and one that's deaf, and is started again whenever it stops" {
  var fleet = Fleet(five)
  fleet.down = one_way("e", five)
  fleet.restart_after["e"] = each(100ms, 1s, 2s)
  fleet.run_until(600s)
  fleet.expect_e_is_outlasted()
}

test "a node that keeps running again is let back in" {
  var fleet = Fleet(five)
  for _ in 0..5 { fleet.bounce("e", 4s, 4s) }
  fleet.run_until(70s)
  fleet.expect_all_well()
  fleet.run_until(150s)
  expect fleet.times_told(five, :stop).is_empty() and fleet.first_takeover() is none
}
