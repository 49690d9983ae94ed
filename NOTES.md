# Notes

## Open questions
SPEC.md is a short brief, so these were decided without the owner.

1. **Are these the game's real rules?** SPEC.md gives neither the moves nor the tricks. Here the tide
   comes in after every few moves, and floats each crate that lies against a low wall over it. The
   tricks are push, climb, float, block and convoy. Settle this before real data is stored, since
   every stored solution depends on it.
2. **What does "in order" mean?** Here each pack lists the tricks that it teaches, and its levels'
   own solutions have to bring them in one at a time, in that order.
3. **What if a player finds a shortcut in a released level?** Here the solution counts, the level
   stops claiming the trick, and the pack stays released.
4. **Does a win on an older revision count if it arrives after the level was revised?** Here it earns
   completion credit, since players keep the packs that they fetched. It's ranked only if it also
   wins the current revision.
5. **Does a solution that's refused for the quota count as submitted?** The owner has settled that
   it doesn't, since the player is told that it wasn't kept.
6. **Should strangers be able to store this much?** The owner has settled on a daily limit for each
   player. Anyone may still join, and nothing is removed.
7. **How does the designer recover from a stolen password?** The owner has settled on a restart with
   a new `DESIGNER_PASSWORD`.
8. **May players know how many drafts a level had?** Here a revision's number counts them. The
   alternative is to number a level's revisions afresh at its release.

## Rules that must always hold
1. Every released level has a stored solution that wins when it's replayed.
2. A level never claims to require a trick if any submitted solution wins without it, and gives up
   a claim for no other reason than that or a revision.
3. Only a win on a released revision earns credit or is ranked, and a player never loses that credit.
4. A ranking has only solutions that win the level as it is now, and has each player's shortest.
5. A released pack introduces its tricks in order.
6. Only the designer changes levels and packs. Players see no drafts, and nobody else's moves.
7. Each revision says truly what became of every player's record, and that never changes.
8. A tester's or the designer's win is never refused for a limit on how many they have.
9. Past 300 in a day, a player stores only solutions that earn credit or disprove a claim, and no
   limit ever keeps those out.
10. After a start with a new designer's password, neither her old password nor any old token of
    hers works.

## Other rules
- Even a draft level needs a solution that wins, and that uses each trick in its `requires`.
- Moves that don't win are refused and not kept. Nor is a solution that's refused for a limit, so
  neither is replayed by a later revision.
- A revision that claims a trick is refused if any stored solution wins it without that trick. That
  includes the designer's earlier solutions, and those that an earlier revision broke.
- A revision of a released level is live at once. It's refused if it gives the pack a new problem,
  but may leave a lesson that a shortcut has already made skippable.
- Saving an unchanged design makes no new revision. Any change does, even to the title.
- A released pack's title, levels and tricks are fixed, and it can't be withdrawn. Drafts may share
  a level, but only one released pack may have it.
- A solution that came with a design, or was played on a revision from before the release, or was
  sent before the release, earns no credit and isn't ranked. A tester may send theirs again afterward.
- Players don't see the revisions from before a level's release.
- A level's `par` is the length of the designer's solution.
- Equally short solutions share a rank, and the earliest is listed first.
- A record `stands` if its player has any working solution that's at least as short as before.
- Sending the same solution again changes nothing, and gets 200 and not 201. It doesn't use up its
  `Idempotency-Key`.
- A player may keep 100 solutions to a level. Past that, one is accepted only if it earns credit,
  beats their record, or disproves a trick that the level claims.
- The daily limit is over all levels, by UTC day, and keeps out even a new record. Repeats and
  refusals don't count toward it, and every other refusal comes before it. Solutions that were
  stored before there was a limit count toward no day.
- A sender's role at the time of sending decides whether they have the quota and the daily limit.
  What they stored as a tester counts toward both if they become a player.
- An empty `DESIGNER_PASSWORD` counts as not set, and without `DESIGNER_NAME` it's ignored. One that
  `/join` would refuse stops the start whoever the name belongs to. So does one that's blank, or has
  a control character such as a line break.
- Nothing can be deleted, including an account. Members' names are public in rankings.
- A new member's name can't look like an email address, so it has no @ after its first character.
- A pack has up to 200 levels, a title has up to 80 characters, and an id has up to 40 lower-case
  letters, digits and hyphens.
