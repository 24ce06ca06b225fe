# Notes

## Open questions
SPEC.md is silent on these, so each is a decision that the owner may want to change.
- **What does the budget count?** Splits: one is spent each time a link is considered both working and failing. It isn't time, so the same call always gives the same answer.
- **Do links have a direction, and can nodes fail?** No to both.
- **What does "smallest breaking sets" mean?** Every set with no link to spare, up to the chosen size, and not only the sets with the fewest links.
- **Do breaking sets look at the chances?** No. A perfect link can be in one, and a link that never works still has to be cut.

## Rules that must always hold
1. The true chance lies between the bounds that I'm given, apart from rounding.
2. A larger budget never loosens the bounds.
3. The search never goes over my budget.
4. Each listed breaking set disconnects my chosen nodes, and no smaller part of it does.
5. No such set within the size that I chose is left out, or listed twice.
6. What perfecting a link would gain lies between the bounds in the ranking, and a link that can't affect the outcome gets exactly zero, at any budget.
7. A chance that isn't between 0 and 1, or a misspelled chosen node, is refused and never guessed at.
