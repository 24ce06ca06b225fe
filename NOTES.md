# Notes

## Open questions
None.

## Rules that must always hold
The parts are the links, the nodes that have been given a chance, and the risks.
1. The true chance lies between the bounds that I'm given, apart from rounding.
2. A larger budget never loosens the bounds.
3. The search never goes over my budget, and no split collapses the whole rest of a large network.
4. Each listed breaking set disconnects my chosen nodes, and no smaller part of it does. No such set within the size that I chose is left out, or listed twice.
5. If I've named parts that are out, the sets are judged with those parts down, and none of them is in a set. With nothing out, I get the same sets as from `breaking_part_sets`, and no slower.
6. What perfecting a part would gain lies between the bounds in the ranking, and a part that can't affect the outcome gets exactly zero, at any budget. Where that's so only because of perfect links that a node or a risk can take down, the bounds need only take in zero, apart from rounding.
7. A chance that isn't between 0 and 1, an unknown node or link number, a second risk of one name, or something that's named as out and isn't a part is refused and never guessed at. `ends` doesn't refuse an unknown link number, but stops the program.
8. A refusal or a question leaves the network as it was, so I can try one window after another.
9. A risk or a node is one event. All that it takes down goes down together, and it counts once, in a chance, in a gain and in a set's size.
10. Close bounds stay close. Those in README.md's tables don't get noticeably wider, and a grid, a backbone or a leaf-and-spine network that has close bounds keeps them. A fat tree of up to 16 pods gets bounds within 1% of its chance of being cut off, on the terms that README.md gives.
11. A program that uses the package goes on building, gets the same answers and is no slower. So `Problem` gets no new case, which would break a `match` on it. Only a count of splits, the bounds of an unfinished search and the last digits of a figure may change.
12. Every example in README.md builds, and prints what it shows, in a separate program that has added the package.

## Other rules
- The budget isn't time, so the same call always gives the same answer. Its default is the package's only limit.
- Loops and several links between the same two nodes are allowed. Names are compared exactly, including their case.
- A single chosen node is connected exactly when it's up. With none chosen, the chance is 1, every gain is zero and there are no breaking sets.
- A node that's given a chance of 1 is a part. One that hasn't been given a chance can still be taken down by a risk.
- Nodes are in the parts' order by when they were added to the network, and not by when they were given a chance.
- What a risk covers is read back with each thing once, links by number and nodes in the network's order.
- If a call is wrong in several ways, the error is for the first wrong argument, and in a list for the first wrong item.
- If the chosen nodes are apart even with every part up, the only breaking set is the empty one.
- Breaking sets of one size are in the parts' order, and so are the parts in a set.
- A part that's out takes down all that it would if it failed. A link or a node that's down because of it is in no set.
- The order in which parts are named as out doesn't change the sets, and one that's named twice counts once.
- A part also can't affect the outcome if it only helps through something that never works.
- Each part that never works takes a pass over the network and an even share of the ranking's budget, even if it can't affect the outcome. What it doesn't use is shared among the searches that follow. A ranking of links alone spends no share on a node or a risk.
- Parts with equal bounds are ranked in the parts' order. Gains that are equal on paper can differ by rounding, and then that decides.
- Rounding costs a chance only a share of itself, down to about 1e-308, below which it fades to 0. It costs a gain a share of the smaller of two chances: that the part is down and the chosen nodes are apart, and that it's down and they'd be connected with it up. So a gain that's under about 1e-16 of both can come out as zero, though its part has an effect.
- JSON, bytes and other formats write a part by its cases, as in `{"node":"north"}`, and not as it prints.
- `Log.line` and `Console.line` treat a part's text as data, so they quote and escape it again, and cut it at 1,000 bytes.
