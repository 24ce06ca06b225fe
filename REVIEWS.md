# Reviews

## 2027-01-07, at f9f81c4
I found no wrong answer and no panic, and two bugs in how much work a call takes. I tried these, from a separate program that had added the package:
- 20,000 small networks against a brute-force model of my own, with every question at many budgets and sizes. They had loops, ties, repeated choices, chances of 0 and 1, overlapping risks and parts that were out.
- 600 networks of up to 130 nodes, comparing answers: links added in another order, a gain against really perfecting the link, the two listings against each other, and a window against crossing off by hand.
- Times on rings, trees, grids, ladders, wheels, data centers and random networks, of up to 400,000 links.
- Chances that are NaN, infinite, -0 or just out of range, odd names, and a size and a budget of 2^56.

### Bugs
**1. Give one node of a small ladder a chance, and its breaking sets of parts take minutes.**

Input: a ladder of n rungs. Add the links from `a{i}` to `a{i+1}`, then from `b{i}` to `b{i+1}`, then from `a{i}` to `b{i}`, each failing with chance 0.01. Call `set_node("a0", 0.999)`, add no risk, and ask for `breaking_part_sets(["a0", "b{n-1}"], max_size)`.

Right answer: `[node("a0")]` and then the same sets as without `set_node`, which take a few hundredths of a second. README.md says that the call "makes several passes for each set", and only warns of exponential time for few sets where there are risks.

What it did: it listed the sets, in these times.

| Rungs | `max_size` | Sets | Without `set_node` | With it |
|-|-|-|-|-|
| 30 (88 links) | 7 | 302 | 0.01 s | 8 s |
| 30 | 9 | 396 | 0.01 s | 47 s |
| 30 | 31 | 901 | 0.04 s | 242 s, 760 MB |
| 100 (298 links) | 4 | 496 | 0.01 s | 7 s |
| 100 | 5 | 690 | 0.01 s | 183 s, 570 MB |

With a chance on every node of the 30 rungs, the 1,081 sets of up to 6 took 104 s and 1.2 GB. `breaking_part_sets_while_out` is as slow: 8 s for the first row with link 73 out.

**2. A network of 20 hosts and four switches isn't finished in the splits that README.md promises.**

Input: for each host from `h0` to `h9`, add links to `A`, `B` and `C`. For each from `h10` to `h19`, add links to `A`, `B` and `D`. Each fails with chance 0.1. Ask for `reliability(["h0", "h19"], budget: 4_000)`.

Right answer: bounds that have met, at 0.001999000039 for `disconnected`. README.md says that a network whose hosts each link to three of three or four switches "is finished within 200 splits for each host, whichever nodes are chosen".

What it did: it gave 0.001992 to 0.002678, which is true but loose, and `is_exact()` is still false at the default budget. It takes 131,826 splits, where the same network with 11 hosts in each half takes 444. Of 3,000 random networks of that kind, many of them with few hosts on the fourth switch, 138 took over 200 splits for each host, including some with 60 and 200 hosts.

### Known gaps, for the owner to decide
README.md or NOTES.md allows each of these, but it could hurt a user.
- **A planned link can make a window look safe.** NOTES.md suggests adding one with a chance of 0, and breaking sets take it to be up. With links from plant to town of 0.9 and 0, and link 0 out, the sets of up to 0 parts are `[]` and not `[[]]`, though the town is sure to be cut off.
- **Many planned links spoil the ranking of the real ones.** In README.md's 30 × 30 grid at 0.01, link 0 is in the top two, at 0.000101 to 0.000103. With a planned diagonal in each of the 841 squares, every lower bound is 0 at the default budget, and link 0 comes 853rd. Only NOTES.md says that they share the budget.
- **The default budget could use up the memory.** I took a chain of 100,000 nodes and 100,000 random links, all working one time in 10,000, and chose two nodes. A budget of 30,000 took 6 GB. That's 200 KB a split, where README.md measured 90 KB, and the default is 100,000 splits.
- **`breaking_sets` takes the square of a data center's size, even to find nothing.** With each host chosen and linked to the same three switches, the sets of up to 2 are `[]`. That took 0.8 s for 10,000 hosts, 14 s for 40,000 and 97 s for 100,000.
