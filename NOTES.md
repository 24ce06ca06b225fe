# Notes

## Open questions
SPEC.md is silent on these, so each is a decision that the owner may want to change.
- **What does the budget count?** Splits: one is spent each time a link is considered both working and failing. It isn't time, so the same call always gives the same answer.
- **Do links have a direction, and can nodes fail?** No to both.
- **What does "smallest breaking sets" mean?** Every set with no link to spare, up to the chosen size, and not only the sets with the fewest links.
- **Do breaking sets look at the chances?** No. A perfect link can be in one, and a link that never works still has to be cut.
- **Should the budget limit memory too?** It doesn't. In a large, tangled network whose links almost never work, a split can keep 90 KB, so the default budget can take more than 7 GB. The alternative is to charge a wide case several splits, which would give looser bounds there.
- **Should a link that never works take a share of a ranking's budget even if it can't affect the outcome?** It does, so 100 dead spurs leave the other links about a hundredth of the budget. The alternative is a further pass for each such link, to skip its search.
- **May a link that has an effect be given a gain of 0 to 0?** Yes, by rounding, as the rule on rounding below says. The alternative is to widen each gain's bounds by the rounding error, so that zero always means no effect, but then they'd never meet.

## Rules that must always hold
1. The true chance lies between the bounds that I'm given, apart from rounding.
2. A larger budget never loosens the bounds.
3. The search never goes over my budget, and no split collapses the whole rest of a large network.
4. Each listed breaking set disconnects my chosen nodes, and no smaller part of it does.
5. No such set within the size that I chose is left out, or listed twice.
6. What perfecting a link would gain lies between the bounds in the ranking, and a link that can't affect the outcome gets exactly zero, at any budget.
7. A chance that isn't between 0 and 1, or a misspelled chosen node, is refused and never guessed at.

## Other rules
- Fewer than two distinct chosen nodes are always connected, so they have no breaking sets and every gain is zero.
- If the chosen nodes are apart even with every link up, the only breaking set is the empty one.
- Loops and several links between the same two nodes are allowed. Names are compared exactly, including their case.
- A link also can't affect the outcome if it's already perfect, if perfect links bypass it, or if it only helps through a link that never works.
- A link that never works is still ranked, so a planned link can be added with a chance of 0. Each such link takes a pass over the network and an even share of the ranking's budget. What it doesn't use is shared among the searches that follow.
- Rounding costs a chance only a share of itself, down to about 1e-308, below which it fades to 0. It costs a gain a share of the smaller of two chances: that the link is down and the chosen nodes are apart, and that it's down and they'd be connected with it up. So a gain that's under about 1e-16 of both can come out as zero, though its link has an effect.
- Links with equal bounds are ranked by number. Gains that are equal on paper can differ by rounding, and then that decides.
- Breaking sets of one size are in order of their link numbers, and so are the links in a set.
- The budget's default is the only limit. Memory grows with the budget that's used.
