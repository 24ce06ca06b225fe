// Sets apart the links that share a hazard. They don't fail independently, so a draft can't hold
// them until their hazards have been decided.
//
// They're first collapsed as far as their hazards allow. Once a hazard covers just one link, it's
// simply in series with that link, and needs no split.

import ./draft { Draft }
import ./units { Unit, Units, Recipe }
import ./threats { Threat }
import ./trim { Trimmed }

// A link that's up if its own unit is, and none of its hazards has struck.
pub data Exposed { a: Size, b: Size, unit: Unit, hazards: Set<Unit> }

// Returns a draft of the links that are independent, which requires each fatal hazard not to
// strike, and then the other links.
pub fn separate(kept: Trimmed, threats: [Threat], edit units: Units) -> (Draft, List<Exposed>) {
  if threats.is_empty() { return (kept.draft(edit units), []) }
  var draft = kept.bare_draft(), exposed = List<Exposed>()
  var hazards_of = List.filled(kept.merged.links.size, Set<Unit>())
  var web = Web { neighbors: List.filled(kept.merged.node_count(), Set<Size>()) }
  for threat in threats {
    hazard = units.of_part(threat.number)
    if threat.is_fatal {
      draft.add_required(edit units, hazard)
    } else {
      web.link_counts[hazard] = 0
      for link in threat.links {
        if hazards_of[link].add(hazard) { web.link_counts[hazard] += 1 }
      }
    }
  }

  for number in kept.links {
    ends = kept.merged.links[number]
    var link = Exposed { a: ends.a, b: ends.b, unit: units.of_part(number), hazards: Set() }
    for hazard in hazards_of[number] { web.expose(edit units, edit link, hazard) }
    web.add(edit units, link)
  }

  web.collapse(edit units, edit draft)
  var left = web.bundles.values().flat_map(bundle => bundle.links())
  for edit link in left {
    link.hazards.retain(hazard => not web.required.has(hazard))
    if link.hazards.is_empty() {
      draft.add_link(edit units, link.a, link.b, link.unit)
    } else {
      exposed.push(link)
    }
  }

  (draft, exposed)
}

// A network whose links may share hazards, while it's being collapsed.
type Web {
  neighbors: List<Set<Size>>,
  // The links between each pair of neighbors.
  bundles: Map<(Size, Size), Bundle> = Map(),
  // How many links each hazard covers.
  link_counts: Map<Unit, Int> = Map(),
  // The hazards that the draft has come to require, which are then no threat to any link.
  required: Set<Unit> = Set(),
}

// Links in parallel, no two of which have the same hazards. They can be looked up by those, but the
// latest isn't filed until another comes, or a long chain would list its hazards at every step.
type Bundle { earlier: Map<List<Unit>, Exposed> = Map(), latest: Exposed? = none }

fn Bundle.links(self) -> List<Exposed> {
  var links = @earlier.values()
  if @latest is some(link) { links.push(link) }
  links
}

// Makes way for a new latest link, and takes out the one that has the same hazards.
fn Bundle.remove_twin(edit self, link: Exposed) -> Exposed? {
  if @latest.take() is some(latest) { @earlier[latest.hazards.keys().sorted()] = latest }
  if @earlier.is_empty() { none } else { @earlier.swap_remove(link.hazards.keys().sorted()) }
}

fn pair(a: Size, b: Size) -> (Size, Size) { (min(a, b), max(a, b)) }

// Puts a link under a hazard, which becomes a piece of the link's own unit if it covers no other.
fn Web.expose(self, edit units: Units, edit link: Exposed, hazard: Unit) {
  if @link_counts[hazard] == 1 {
    link.unit = units.make(:both(link.unit, hazard))
  } else {
    link.hazards.add(hazard)
  }
}

// Adds a link. It's collapsed with any that's in parallel and has the same hazards. That may leave
// it with fewer, and so with another twin.
fn Web.add(edit self, edit units: Units, take link: Exposed) {
  @neighbors[link.a].add(link.b)
  @neighbors[link.b].add(link.a)
  ends = pair(link.a, link.b)
  var bundle = replace(edit @bundles.get_or_insert(ends, Bundle {}), Bundle {})
  while bundle.remove_twin(link) is some(twin) {
    recipe = Recipe.either(twin.unit, link.unit)
    link = @combined(edit units, link, twin, recipe)
  }

  bundle.latest = link
  @bundles[ends] = bundle
}

// Collapses dead ends and links in series. The draft keeps track of what's chosen and required.
fn Web.collapse(edit self, edit units: Units, edit draft: Draft) {
  var waiting = List.filled_by(@neighbors.size, node => Size(node))
  while draft.chosen_count > 1 and waiting.pop() is some(node) {
    is_chosen = draft.nodes[node].is_chosen
    if @neighbors[node].size != (if is_chosen { 1 } else { 2 }) { continue }
    neighbors = @neighbors[node].keys()
    if neighbors.any(neighbor => not @bundles[pair(node, neighbor)].earlier.is_empty()) { continue }
    if is_chosen {
      @collapse_dead_end(edit units, edit draft, node, neighbors[0])
    } else {
      @collapse_series(edit units, node, neighbors[0], neighbors[1])
    }

    waiting.extend(neighbors)
  }
}

// A chosen node with one link needs that link and all its hazards, and its neighbor then stands in
// for it. The hazards still count the link, so that no other link takes them for its own.
fn Web.collapse_dead_end(
  edit self,
  edit units: Units,
  edit draft: Draft,
  node: Size,
  neighbor: Size,
) {
  link = @remove_link(node, neighbor)
  draft.add_required(edit units, link.unit)
  for hazard in link.hazards {
    if @required.add(hazard) { draft.add_required(edit units, hazard) }
  }

  draft.move_choice(node, neighbor)
}

// Replaces a node that isn't chosen, and its two links, with one link.
fn Web.collapse_series(edit self, edit units: Units, node: Size, a: Size, b: Size) {
  to_a = @remove_link(node, a)
  to_b = @remove_link(node, b)
  recipe = Recipe.both(to_a.unit, to_b.unit)
  var through = @combined(edit units, to_a, to_b, recipe)
  (through.a, through.b) = (a, b)
  @add(edit units, through)
}

fn Web.remove_link(edit self, a: Size, b: Size) -> Exposed {
  @neighbors[a].swap_remove(b)
  @neighbors[b].swap_remove(a)
  var bundle = @bundles.swap_remove(pair(a, b)) else panic("neighbors have a link")
  bundle.latest.take() else panic("a bundle has a latest link")
}

// Makes two links into one, with the ends of either and the hazards of both.
fn Web.combined(
  edit self,
  edit units: Units,
  take link: Exposed,
  take other: Exposed,
  recipe: Recipe,
) -> Exposed {
  // Moving the fewer hazards keeps a long chain from taking the square of its length.
  if link.hazards.size < other.hazards.size { swap(edit link, edit other) }
  link.unit = units.make(recipe)
  for hazard in other.hazards {
    if link.hazards.swap_remove(hazard) { @link_counts[hazard] -= 1 }
    @expose(edit units, edit link, hazard)
  }

  link
}
