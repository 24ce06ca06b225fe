# Reviews

## 2027-01-07, at f9f81c4
I found no wrong answer and no panic, and two bugs in how much work a call takes. I tried these, from a separate program that had added the package:
- 20,000 small networks against a brute-force model of my own, with every question at many budgets and sizes. They had loops, ties, repeated choices, chances of 0 and 1, overlapping risks and parts that were out.
- 600 networks of up to 130 nodes, comparing answers: links added in another order, a gain against really perfecting the link, the two listings against each other, and a window against crossing off by hand.
- Times on rings, trees, grids, ladders, wheels, data centers and random networks, of up to 400,000 links.
- Chances that are NaN, infinite, -0 or just out of range, odd names, and a size and a budget of 2^56.

### Bugs
**1. Give one node of a small ladder a chance, and its breaking sets of parts take minutes.**

Input: a ladder of n rungs. Add the links from `a{i}` to `a{i+1}`, then from `b{i}` to `b{i+1}`, then from `a{i}` to `b{i}`, each failing with chance 0.01. Call `set_node("a0", 0.999)`, add no risk, and ask for `breaking_part_sets(["a0", "b{n-1}"], max_size)`.

Right answer: `[node("a0")]` and then the same sets as without `set_node`, which take a few hundredths of a second. README.md says that the call "makes several passes for each set", and only warns of exponential time for few sets where there are risks.

What it did: it listed the sets, in these times.

| Rungs | `max_size` | Sets | Without `set_node` | With it |
|-|-|-|-|-|
| 30 (88 links) | 7 | 302 | 0.01 s | 8 s |
| 30 | 9 | 396 | 0.01 s | 47 s |
| 30 | 31 | 901 | 0.04 s | 242 s, 760 MB |
| 100 (298 links) | 4 | 496 | 0.01 s | 7 s |
| 100 | 5 | 690 | 0.01 s | 183 s, 570 MB |

With a chance on every node of the 30 rungs, the 1,081 sets of up to 6 took 104 s and 1.2 GB. `breaking_part_sets_while_out` is as slow: 8 s for the first row with link 73 out.

**2. A network of 20 hosts and four switches isn't finished in the splits that README.md promises.**

Input: for each host from `h0` to `h9`, add links to `A`, `B` and `C`. For each from `h10` to `h19`, add links to `A`, `B` and `D`. Each fails with chance 0.1. Ask for `reliability(["h0", "h19"], budget: 4_000)`.

Right answer: bounds that have met, at 0.001999000039 for `disconnected`. README.md says that a network whose hosts each link to three of three or four switches "is finished within 200 splits for each host, whichever nodes are chosen".

What it did: it gave 0.001992 to 0.002678, which is true but loose, and `is_exact()` is still false at the default budget. It takes 131,826 splits, where the same network with 11 hosts in each half takes 444. Of 3,000 random networks of that kind, many of them with few hosts on the fourth switch, 138 took over 200 splits for each host, including some with 60 and 200 hosts.

### Known gaps, for the owner to decide
README.md or NOTES.md allows each of these, but it could hurt a user.
- **A planned link can make a window look safe.** NOTES.md suggests adding one with a chance of 0, and breaking sets take it to be up. With links from plant to town of 0.9 and 0, and link 0 out, the sets of up to 0 parts are `[]` and not `[[]]`, though the town is sure to be cut off.
- **Many planned links spoil the ranking of the real ones.** In README.md's 30 × 30 grid at 0.01, link 0 is in the top two, at 0.000101 to 0.000103. With a planned diagonal in each of the 841 squares, every lower bound is 0 at the default budget, and link 0 comes 853rd. Only NOTES.md says that they share the budget.
- **The default budget could use up the memory.** I took a chain of 100,000 nodes and 100,000 random links, all working one time in 10,000, and chose two nodes. A budget of 30,000 took 6 GB. That's 200 KB a split, where README.md measured 90 KB, and the default is 100,000 splits.
- **`breaking_sets` takes the square of a data center's size, even to find nothing.** With each host chosen and linked to the same three switches, the sets of up to 2 are `[]`. That took 0.8 s for 10,000 hosts, 14 s for 40,000 and 97 s for 100,000.

## 2027-01-07, at ed6ecd2
This looks where the review above didn't. I found three more bugs: two in how much work a call takes, and a wrong gain that I only saw with chances far smaller than any real one. I tried these, from separate programs that had added the package:
- 27,000 narrow networks of up to 200 nodes and 432 links, against an exact model of my own that keeps 420 digits. I compared the chances and every part's gain at five budgets, and all three listings of sets. They had failing nodes, near and scattered risks, perfect and planned links, and chances down to 1e-18. Nothing differed.
- 11,000 small networks with chances down to 1e-323, against the same model.
- Fat trees, leaf-and-spine networks, trees of rings, bundles of up to 288 links, risks over a whole network, and the same links in another order.
- Printing, comparing and saving the answers, copying a network, and passing answers back in.

### Bugs
**1. With every node chosen, one wide risk makes `breaking_part_sets` take minutes to find one set.**

Input: a ring or a square grid whose links fail with chance 0.01, and one risk of 0.01, named storm, that covers every link. Ask for `breaking_part_sets(network.nodes(), max_size: 1)`.

Right answer: `[[risk("storm")]]`, in under a second, as when the storm covers only links 0 and 1. README.md says that the call doesn't "make a pass for each chosen node of a ring". Its warning about risks is of time that grows with `max_size`, which is 1 here.

What it did: it gave that set, in these times.

| Network | Storm over two links | Over every link |
|-|-|-|
| Ring of 40,000 | 0.03 s | 9 s |
| Ring of 100,000 | 0.1 s | 60 s |
| Ring of 200,000 | 0.3 s | 260 s |
| 200 × 200 grid | 0.06 s | 52 s |
| 300 × 300 grid | 0.4 s | I stopped it after 9 minutes |

A storm over half of the ring of 100,000 took 29 s. `breaking_part_sets_while_out` is as slow: 56 s for the 200 × 200 grid with one link out.

**2. Parallel links in ducts collapse or not, by the order in which they were added.**

Input: add 2n links from `a` to `b`, each failing with chance 0.1. For each i below n, add a risk of 0.1 over links i and i + n, as when each duct gets a second cable later. Ask for `reliability(["a", "b"])`.

Right answer: exactly 0.109^n for `disconnected`, with no splits. README.md says that a risk "takes no split if all that it covers collapses into one link". The same network takes none if each risk covers links 2i and 2i + 1.

What it did: with 2 ducts it took 4 splits, and gave 0 to 1 at a budget of 0. It took 165,822 splits with 16 ducts, and 2,752,446 and 800 MB with 20. With 200 such hops in a row, of 8 ducts each, the default budget gave 0.000000014 to 0.0018, where the other order gives exactly 0.000003985 with no splits. The bounds stay true.

**3. A gain can be outside its bounds when links almost never work.** This one is unlikely to hurt anyone.

Input: `add_link("a", "b", 1e-200)`, `add_link("b", "c", 1e-170)` and `add_link("c", "a", 1e-171)`. Ask for `rank_links(network.nodes())`.

Right answer: a gain of 1e-171 for link 1, which is what `reliability` gives once that link is perfect. Rule 6 in NOTES.md puts it between the bounds, and the note on rounding allows only a tiny share of 1e-171 here.

What it did: both bounds were 9.09e-173, which is 11 times too small.

### Known gaps, for the owner to decide
- **Asking which single failures break a large network takes minutes if every node is chosen and has a chance.** The answer is just each node alone, but it took 101 s for a 300 × 300 grid, and 120 s for a ring of 100,000. README.md allows "several passes for each set".
- **A program that has added the package can't print an entry of `rank_parts`.** `"{network.rank_parts(chosen).parts[0]}"` doesn't build, though the same line for `rank_links` does, and so does a `Reliability`. Nor can it print a whole ranking or a `Cover`. README.md only promises that a part prints.
- **`ends` panics on an unknown link number,** by its `require`, where `chance` returns none. README.md doesn't mention that, and rule 7 in NOTES.md says that such a number is refused.
