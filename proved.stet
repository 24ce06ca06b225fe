// Rules that compare two calls, and so can't be claimed of either one.

part of odds

// A larger budget never loosens the bounds, even by rounding.
pub proof fn larger_budget_never_loosens(
  network: Network,
  chosen: [Text],
  smaller: Size,
  larger: Size,
) {
  require smaller <= larger

  claim if network.reliability(chosen, smaller) returns rough
      and network.reliability(chosen, larger) returns closer {
    rough.connected.lower <= closer.connected.lower
      and closer.connected.upper <= rough.connected.upper
      and rough.disconnected.lower <= closer.disconnected.lower
      and closer.disconnected.upper <= rough.disconnected.upper
  }

  if network.numbers_of(chosen) returns numbers {
    search.more_budget_never_loosens(
      network.topology,
      network.hazards(),
      network.part_chances(),
      numbers,
      smaller,
      larger,
    )
  }
}
