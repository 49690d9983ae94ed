# Notes

## Rules that must always hold
1. Every released level has a stored solution that wins when it's replayed.
2. A level never claims to require a trick if any submitted solution wins without it, and gives up
   a claim for no other reason than that or a revision. That includes a player's shortcut in a
   released level, whose pack stays released.
3. Only a win that was played on a revision that was already released earns credit, and a player
   never loses that credit. So a late win on an older one does, since players keep the packs that they
   fetched. A design's own solution doesn't, and nor does a win on a draft or a trial, though a tester
   may send theirs again once it's live.
4. A ranking has only those of rule 3's wins that also win the level as it is now, and has each
   player's shortest.
5. A released pack introduces its tricks in order: its levels' own solutions bring in those that it
   teaches one at a time, as it lists them.
6. A released pack never loses a level, and its levels never swap places. Adding one changes no other
   level, ranking or credit, and after a 200 or a 201 the pack has it.
7. Only the designer changes levels, trials and packs. Players see no drafts, no revisions from before
   a level's release, and nobody else's moves.
8. Each revision says truly what became of every player's record, and that never changes.
9. Past 300 in a day, a player stores only solutions that earn credit or disprove a claim. No limit on
   how many someone has ever keeps those out, or a tester's or the designer's win.
10. After a start with a new designer's password, no earlier password or token has a designer's
    rights.
11. Until it's published, a trial changes no reply to a guest, or to a player who never tried it,
    except by disproving a claim.
12. If nothing changes after a preview, publishing succeeds exactly when the preview had no shortcuts
    and no problems, and a revision that it makes has exactly the previewed standings. Being superseded
    counts as a change.
13. Only the trial that the designer names is ever published. A level never reuses a trial's number.
14. A level's design is never replaced by a request that arrived before the last one accepted for it.

## Other rules

### Levels and packs
- A title has up to 80 characters and isn't blank. An id has up to 40 lower-case letters, digits and
  hyphens. Saving a level or a pack under any other id gets 400 with that rule, even if the body is bad
  too. Elsewhere such an id gets 404 in a path, and 400 in a body.
- Even a draft level needs a solution that wins, and that uses each trick in its `requires`. Its `par`
  is that solution's length.
- Saving an unchanged design makes no new revision. Any change does, even to the title or to the order
  of `requires`.
- The shortcuts that refuse a revision include the designer's earlier solutions, and those that an
  earlier revision broke.
- A lesson that a shortcut has already made skippable isn't a new flaw. So it stops neither a revision
  that leaves it so, nor an addition, even one that moves it along.
- A save or a publish has arrived once the server has read all of it and begins on it. One that gets
  its first reply again, under an `Idempotency-Key`, supersedes nothing. Nor does staging a trial.
- Draft packs may share a level, but only one released pack may have it.
- An addition's `position` of null counts as left out.

### Solutions
- The game's rules can't change, since every stored solution was judged by them.
- Moves that are refused, for not winning or for a limit, aren't kept and don't count as submitted.
- Sending the same solution again changes nothing, and gets 200 and not 201. It doesn't use up its
  `Idempotency-Key`. Moves for a trial are a repeat if their sender has the same ones stored unranked,
  from any trial, draft or design of the level, and the first is listed as it was. A ranked solution
  doesn't make them one.
- Equally short solutions share a rank, and the earliest is listed first.
- Solutions that were stored before there was a daily limit count toward no day.

### Trials
- Staging refuses an unknown level or a draft before it replays the design's solution.
- Each new trial files the designer's solution, even if she's sent those moves before. Publishing
  files it again under the revision, as any save does.
- A preview's `shortcuts` are in the order of `intends`. Its `problems` suppose that the level would
  require all of `intends`, even while there are shortcuts.
- A trial that has the live design is previewed like any other, though publishing it makes no revision.
- Someone who's no longer a tester still sees their own solutions to trials.

### Accounts
- Nothing but a trial can be deleted, not even an account. A former designer's stays as a player's
  with no password, so nobody can take her name.
- Members' names are public in rankings. A new one can't look like an email address, so it has no @
  after its first character.
- An empty `DESIGNER_PASSWORD` counts as not set. One that `/join` would refuse stops the start whoever
  the name belongs to. So does one that's blank, or has a control character such as a line break.
- On data with no designer, a start that names an existing member goes ahead, and makes nobody one.
- A start that can't compare or save her password, for lack of memory or disk, says why and stops.
