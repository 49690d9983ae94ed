# Notes

## Open questions
None.

## Settled questions
1. **The game's rules** are those in README.md, with the tricks push, climb, float, block and convoy.
   Every stored solution depends on them.
2. **"In order"** means that each pack lists the tricks that it teaches, and its levels' own
   solutions bring them in one at a time, in that order.
3. **A player's shortcut in a released level** counts. The level stops claiming the trick, and the
   pack stays released.
4. **A late win on an older revision** earns completion credit, since players keep the packs that
   they fetched. It's ranked only if it also wins the current revision.
5. **A player's refused solution** doesn't count as submitted, since they're told that it wasn't kept.
6. **What strangers may store** is bounded by a daily limit for each player. Anyone may join, and
   nothing is removed.
7. **The designer recovers from a stolen password** by restarting with her `DESIGNER_NAME` and a new
   `DESIGNER_PASSWORD`.
8. **Players may know how many drafts a level had.** A revision's number counts them.
9. **The first start on data from an earlier release may sign the designer out,** once, if
   `DESIGNER_PASSWORD` is set. That data has no hash to compare her password with.
10. **An added level that gives its pack a new flaw,** `skippable` included, gets 409 `out_of_order`.

## Rules that must always hold
1. Every released level has a stored solution that wins when it's replayed.
2. A level never claims to require a trick if any submitted solution wins without it, and gives up
   a claim for no other reason than that or a revision.
3. Only a win on a released revision earns credit or is ranked, and a player never loses that credit.
4. A ranking has only solutions that win the level as it is now, and has each player's shortest.
5. A released pack introduces its tricks in order.
6. Only the designer changes levels, trials and packs. Players see no drafts, and nobody else's
   moves.
7. Each revision says truly what became of every player's record, and that never changes.
8. A tester's or the designer's win is never refused for a limit on how many they have.
9. Past 300 in a day, a player stores only solutions that earn credit or disprove a claim, and no
   limit ever keeps those out.
10. After a start with a new designer's password, no earlier password or token has a designer's
    rights.
11. Until it's published, a trial changes no reply to a guest, or to a player who never tried it,
    except by disproving a claim.
12. If nothing changes after a preview, publishing succeeds exactly when the preview had no shortcuts
    and no problems, and a revision that it makes has exactly the previewed standings. Being superseded
    counts as a change.
13. Only the trial that the designer names is ever published. A level never reuses a trial's number.
14. A released pack never loses a level, and its levels never swap places.
15. Adding a level to a pack changes no other level, ranking or credit.
16. A level's design is never replaced by a request that arrived before the last one accepted for it.
17. If adding a level gets 200 or 201, the pack has that level.

## Other rules
- Even a draft level needs a solution that wins, and that uses each trick in its `requires`.
- Moves that don't win are refused and not kept. Nor is a solution that's refused for a limit, so
  neither is replayed by a later revision.
- A revision that claims a trick is refused if any stored solution wins it without that trick. That
  includes the designer's earlier solutions, those that an earlier revision broke, and those that
  were played on a trial, even one that was dropped.
- A revision of a released level is live at once. It's refused if it gives the pack a new problem,
  but may leave a lesson that a shortcut has already made skippable.
- Saving an unchanged design makes no new revision. Any change does, even to the title.
- A save or a publish has arrived once the server has read all of it and begins on it. One that gets
  its first reply again, under an `Idempotency-Key`, supersedes nothing. Nor does staging a trial.
- A released pack's title and tricks are fixed, and it can't be withdrawn. Drafts may share a level,
  but only one released pack may have it.
- A level that a shortcut has made skippable doesn't stop an addition, even one that moves it along.
  But an added level that's the first to use that trick has to require it.
- When a level is added, a `level` that can't be an id gets 400, as it does in a draft pack. A
  `position` of null counts as left out.
- A solution that came with a design, or was played on a trial or on a revision from before the
  release, or was sent before the release, earns no credit and isn't ranked. A tester may send theirs
  again afterward.
- Players don't see the revisions from before a level's release.
- A level's `par` is the length of the designer's solution.
- Equally short solutions share a rank, and the earliest is listed first.
- A record `stands` if its player has any working solution that's at least as short as before.
- Sending the same solution again changes nothing, and gets 200 and not 201. It doesn't use up its
  `Idempotency-Key`.
- Moves for a trial are a repeat if their sender has the same ones stored unranked, from any trial,
  draft or design of the level. The first is listed as it was. A ranked solution doesn't make one.
- Each new trial files the designer's solution, even if she's sent those moves before. Publishing
  files it again under the revision, as any save does.
- Staging refuses an unknown level or a draft before it replays the design's solution.
- A preview's `shortcuts` are in the order of `intends`. Its `problems` suppose that the level would
  require all of `intends`, even while there are shortcuts.
- A trial that has the live design is previewed like any other, though publishing it makes no revision.
- Someone who's no longer a tester still sees their own solutions to trials.
- Solutions that were stored before there was a daily limit count toward no day.
- An empty `DESIGNER_PASSWORD` counts as not set. One that `/join` would refuse stops the start whoever
  the name belongs to. So does one that's blank, or has a control character such as a line break.
- On data with no designer, a start that names an existing member goes ahead, and makes nobody one.
- A former designer's account stays, as a player's with no password, so nobody can take her name.
- A start that can't compare or save her password, for lack of memory or disk, says why and stops.
- Nothing but a trial can be deleted, not even an account. Members' names are public in rankings.
- A new member's name can't look like an email address, so it has no @ after its first character.
- A pack has up to 200 levels, a title has up to 80 characters, and an id has up to 40 lower-case
  letters, digits and hyphens. Saving a level or a pack under any other id gets 400 with that rule,
  even if the body is bad too. Other routes give 404 for it.
