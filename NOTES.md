# Notes

## Open questions
SPEC.md is a short brief, so these were decided without the owner.

1. **Are these the game's real rules?** SPEC.md gives neither the moves nor the tricks. Here the tide
   comes in after every few moves, and floats each crate that lies against a low wall over it. The
   tricks are push, climb, float, block and convoy. Settle this before real data is stored, since
   every stored solution depends on it.
2. **What does "in order" mean?** Here each pack lists the tricks that it teaches, and its levels'
   own solutions have to bring them in one at a time, in that order.
3. **What if a player finds a shortcut in a released level?** Here the solution counts, the level
   stops claiming the trick, and the pack stays released.
4. **Does a win on an older revision count if it arrives after the level was revised?** Here it earns
   completion credit, since players keep the packs that they fetched. It's ranked only if it also
   wins the current revision.

## Rules that must always hold
1. Every released level has a stored solution that wins when it's replayed.
2. A level never claims to require a trick if any submitted solution wins without it.
3. A player who has completed a level never loses that credit.
4. A ranking has only solutions that win the level as it is now, and has each player's shortest.
5. A released pack introduces its tricks in order.
6. Only the designer changes levels and packs. Players see no drafts, and nobody else's moves.
