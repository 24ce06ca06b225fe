# Notes

## Open questions
None.

## Rules that must always hold
The parts are the links, the nodes that have been given a chance, and the risks.
1. The true chance lies between the bounds that I'm given, apart from rounding.
2. A larger budget never loosens the bounds.
3. The search never goes over my budget, and no split collapses the whole rest of a large network.
4. Each listed breaking set disconnects my chosen nodes, and no smaller part of it does. If I've named parts that are out, both are judged with those parts down.
5. No such set within the size that I chose is left out, or listed twice.
6. What perfecting a part would gain lies between the bounds in the ranking, and a part that can't affect the outcome gets exactly zero, at any budget. Where that's so only because of perfect links that a node or a risk can take down, the bounds need only take in zero, apart from rounding.
7. A chance that isn't between 0 and 1, an unknown node or link number, a second risk of one name, or something that's named as out and isn't a part is refused and never guessed at. The network is then unchanged.
8. A risk or a node is one event. All that it takes down goes down together, and it counts once, in a chance, in a gain and in a set's size.
9. A program that was written before nodes could fail still builds, gets the same answers, and is no slower. A count of splits, the bounds of an unfinished search and the last digits of a figure may change, even if it only has links, but the bounds in README.md's tables mustn't get noticeably wider, and a grid, a backbone or a leaf-and-spine network that has close bounds keeps them. `Problem` gets no new case, which would break a `match` on it.
10. Every example in README.md builds, and prints what it shows, in a separate program that has added the package.
11. A program that was written before parts could print still builds, and gets the same answers, apart from what rule 9 lets change. The only exception is one that gave `Part` a trait of its own with a member named `text`, which has to write `part.text()` as `ItsTrait.text(part)`.
12. A part that's out is never in a listed set.
13. Asking leaves the network as it was, so I can try one window after another.
14. With nothing out, I get the same breaking sets as from `breaking_part_sets`, and no slower.
15. At the default budget, a fat tree of up to 16 pods gets bounds within 1% of its chance of being cut off, whichever two edge switches I choose and in whatever order the links were added. That's with links that fail with chance 0.001, and switches that never fail or do so with chance 0.0001.

## Other rules
- The budget counts splits: one is spent each time a part is considered both working and failing. It isn't time, so the same call always gives the same answer.
- The budget's default is the only limit. It doesn't limit memory, which grows with the budget that's used.
- Links have no direction. Loops and several links between the same two nodes are allowed. Names are compared exactly, including their case.
- The chosen nodes are connected when all of them are up and can reach each other. So a single one is connected exactly when it's up, and with none chosen the chance is 1, every gain is zero and there are no breaking sets.
- A node that hasn't been given a chance isn't a part, and only a risk can take it down. One that's given a chance of 1 is a part. Giving a chance doesn't add a node.
- Nodes are in the parts' order by when they were added to the network, and not by when they were given a chance.
- What a risk covers is read back with each thing once, links by number and nodes in the network's order.
- If a call is wrong in several ways, the error is for the first wrong argument, and in a list for the first wrong item.
- The breaking sets are all those with no part to spare, up to the chosen size, and not only those with the fewest parts.
- Breaking sets don't look at the chances. A perfect part can be in one, and one that never works still has to be cut. The listing of links alone has every node up and no risk striking.
- If the chosen nodes are apart even with every part up, or the parts that are out disconnect them already, the only breaking set is the empty one.
- A part that's out takes down all that it would if it failed, so a risk that's out has struck. A link or a node that's down because of it is in no set either.
- Parts that are out don't count towards a set's size. The order in which they're named doesn't change the sets, and one that's named twice counts once.
- A part also can't affect the outcome if it's already perfect, if perfect links bypass it, or if it only helps through something that never works.
- A part that never works is still ranked, so a planned link can be added with a chance of 0. Each such part takes a pass over the network and an even share of the ranking's budget, even if it can't affect the outcome. What it doesn't use is shared among the searches that follow. A ranking of links alone spends no share on a node or a risk.
- Rounding costs a chance only a share of itself, down to about 1e-308, below which it fades to 0. It costs a gain a share of the smaller of two chances: that the part is down and the chosen nodes are apart, and that it's down and they'd be connected with it up. So a gain that's under about 1e-16 of both can come out as zero, though its part has an effect.
- Parts with equal bounds are ranked in the parts' order. Gains that are equal on paper can differ by rounding, and then that decides.
- Breaking sets of one size are in the parts' order, and so are the parts in a set.
- JSON, bytes and other formats write a part by its cases, as in `{"node":"north"}`, and not as it prints.
- `Log.line` and `Console.line` treat a part's text as data, so they quote and escape it again, and cut it at 1,000 bytes.
