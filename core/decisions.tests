// Links 0 and 1 are in parallel, and part 2 is a duct over both.
fn ducted_pair() -> Decisions {
  var topology = Topology(2)
  for _ in 0..2 { topology.add_link(0, 1) }
  Decisions(topology, [Hazard { links: [0, 1] }])
}

test "going back spares the latest failure, and forgets what was decided after it" {
  var decisions = ducted_pair()
  decisions.try_failing(2)
  decisions.try_failing(0)
  expect decisions.is_down_without(0, 2) and not decisions.is_down_without(1, 2)
  expect decisions.spare_latest() and decisions.failed == [2] and decisions.decided == [2, 0]
  expect decisions.spare_latest() and decisions.is_undecided(0) and not decisions.is_down(0)
  expect not decisions.spare_latest() and decisions.is_undecided(2)
}

test "a part that's ruled out stays spared when the other decisions are taken back" {
  var decisions = ducted_pair()
  decisions.rule_out(0)
  decisions.rule_out(2)
  decisions.try_failing(1)
  decisions.undo()
  expect decisions.is_spared(0) and decisions.is_undecided(1) and decisions.failed.is_empty()
}
