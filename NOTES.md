# Notes

## Open questions about the spec
- **May the weights change between heights?** The spec doesn't say, so a node keeps one set. To change them, make a new node at the height where the change takes effect.
- **What if a quorum gives its final votes to a value that fails this voter's validity test?** The voter doesn't decide it, and says so.

## Rules that must always hold
1. With under a third of the weight faulty, honest voters never decide differently.
2. A decision needs final votes from more than two thirds of the weight in one round, and comes with those votes.
3. A locked voter backs another value only after seeing a newer quorum for it.
4. An honest voter never votes twice in one step of a round, even after a crash.
5. A voter never backs or decides a value that fails its validity test.
6. Evidence accuses only a voter who really sent two conflicting messages.
7. With under a third faulty, the voters go on deciding once messages get through.
