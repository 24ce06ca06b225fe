// What a caller can do with a part. test/installed.sh runs this file again in a separate program,
// so it can't import the other tests' helpers. They import the town from here instead.

import bytes { Bytes }
import json { Json }
import odds { Network, Part, PartProblem, Problem }

// README.md's first example.
pub fn town() -> Network {
  var network = Network()
  network.add_link("plant", "north", 0.9)
  network.add_link("plant", "south", 0.8)
  network.add_link("north", "town", 0.9)
  network.add_link("south", "town", 0.9)
  network.add_link("north", "south", 0.9)
  network
}

pub fn ducted_town() -> Network {
  var network = town()
  network.set_node("north", 0.95)
  network.add_risk("duct", 0.05, links: [2, 3])
  network
}

test "a part prints alone, and in a list" {
  network = ducted_town()
  expect "{network.rank_parts(["plant", "town"]).parts[0].part}" == `risk("duct")`
  expect "{network.parts()}"
    == `[link(0), link(1), link(2), link(3), link(4), node("north"), risk("duct")]`
}

test "breaking sets of parts print" {
  network = ducted_town()
  expect "{network.breaking_part_sets(["plant", "town"], 2)}"
    == `[[risk("duct")], [link(0), link(1)], [link(1), node("north")], `
      + `[link(2), link(3)], [link(3), node("north")]]`
  expect "{network.breaking_part_sets(["plant", "town"], 0)}" == "[]"
}

test "a link, a node and a risk that are all called 0 print differently" {
  var network = Network()
  network.add_link("0", "1", 0.9)
  network.set_node("0", 0.9)
  network.add_risk("0", 0.1)
  expect "{network.parts()}" == `[link(0), node("0"), risk("0")]`
}

test "a name is escaped, and an empty one is still quoted" {
  var network = Network()
  network.add_node(`St "A", east\`)
  network.set_node(`St "A", east\`, 0.9)
  network.add_risk("", 0.1)
  expect "{network.parts()[0]}" == `node("St \"A\", east\\")`
  expect "{network.parts()[1]}" == `risk("")`
}

fn expect_printed_as_listed(name: Str) {
  var network = Network()
  network.add_node(name)
  listed = "{network.nodes()}".trim_prefix("[").trim_suffix("]")
  network.set_node(name, 0.9)
  network.add_risk(name, 0.1, nodes: [name])
  expect network.parts().map(part => "{part}") == ["node({listed})", "risk({listed})"]
  expect "{network.parts()}" == "[node({listed}), risk({listed})]"
  expect "{network.breaking_part_sets([name], 1)}" == "[[node({listed})], [risk({listed})]]"
}

test "any name prints as it does in the list of nodes" (name: Text) {
  expect_printed_as_listed(name)
}

test "a name with odd characters prints as it does in the list of nodes, however long it is" {
  piece = each("[", "]", ")", "\"", "\\", "\n\r\t", "\u{0}\u{1b}\u{7f}", "é\u{202e}\u{1f600}")
  expect_printed_as_listed(piece.repeat(each(1, 10_000)))
}

test "any link prints with its number" (number: Size) {
  expect "{Part.link(number)}" == "link({number})"
}

test "parts can be written down, compared, kept in a set and told apart" {
  parts = Set.of([Part.link(0), Part.node("0"), Part.risk("0"), Part.node("0")])
  expect parts.keys() == [:link(0), :node("0"), :risk("0")]
  expect parts.map(part => match part {
    :link(number) => "cable {number + 1}"
    :node(name) => "site {name}"
    :risk(name) => "duct {name}"
  }) == ["cable 1", "site 0", "duct 0"]
}

// This would stop building if the call could fail with anything else.
fn single_failures(network: Network, chosen: [Text]) -> List<List<Part>> fails Problem {
  network.breaking_part_sets(chosen, 1)
}

test "asking for the breaking sets of parts only fails with a Problem" {
  expect single_failures(ducted_town(), ["plant", "town"]) == [[:risk("duct")]]
  expect single_failures(ducted_town(), ["harbor"]) fails :unknown_node("harbor")
}

test "something that's named as out and isn't a part is refused, and the refusal says which" {
  (wrong, printed) = each(
    (Part.link(5), "link(5)"),
    (Part.node("south"), `node("south")`),
    (Part.node("harbor"), `node("harbor")`),
    (Part.risk("flood"), `risk("flood")`),
  )
  _ = ducted_town().breaking_part_sets_while_out(["plant", "town"], 2, [
    :link(1),
    wrong,
  ]) catch PartProblem(problem) {
    expect problem == :unknown_part(wrong)
    expect "{problem}" == "{printed} isn't one of the network's parts"
    return
  }

  panic("{wrong} wasn't refused")
}

data Report is Json, Bytes { parts: List<Part> }

test "a caller's record saves its parts by their cases, and not as their text" {
  report = Report { parts: [:link(0), :node("a"), :risk("b")] }
  as_json = `{"parts":[{"link":0},{"node":"a"},{"risk":"b"}]}`
  expect json.encode(report) == as_json and json.try_decode<Report>(as_json) == report
  as_bytes: List<u8> = [
    129, 24, 252, 99, 193, 178, 11, 0, 193, 204, 255, 65, 97, 193, 193, 101, 65, 98,
  ]
  expect bytes.encode(report) == as_bytes and bytes.try_decode<Report>(as_bytes) == report
}
