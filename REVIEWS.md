# Reviews

## 2027-01-07, at 7b643dd

**No bug found.**

### What was tried, on the built server
- About 18,000 random saves, releases, additions, solutions, late wins, trials and publishes, with
  changes of role and kills. Each was compared with a model written for this review, which has its
  own replay of the game. So were the previews, rankings and revisions, read two items at a time.
- Additions at each edge of `position`, with odd bodies, under a reused `Idempotency-Key`, and
  before and after a lesson that a shortcut had made skippable.
- Sixteen callers racing to fill two packs with the same 450 levels, through 11 kills. Both stopped
  at 200. No acknowledged level was lost, none swapped places, and none was in both.
- Strangers, a demoted tester's retry, and odd names, titles, beaches, cursors and revision numbers.
- Data from the first release, which loads and takes an addition. Data reached through a link loads
  too. A second server on the same data, or a journal cut in half, refuses to start and says why.
- A pack of 200 of the largest levels, both of a player's limits, and a 64 MB server that was filled
  with 37,000 of the longest solutions and then restarted.

### For the owner to decide
These follow the tickets, README.md or NOTES.md, but could hurt someone. The worst is first.

1. **Two ways of changing a stolen password leave the thief in, with no warning.**
   - Restart with a new `DESIGNER_PASSWORD` and no `DESIGNER_NAME`. The server starts as usual, and
     logs nothing about it. The old password and token still work, and the new password gets 401.
     NOTES.md says that the setting is ignored. Should that stop the start?
   - Restart with a new password and a new name, `dee2`. That makes a second designer. Dee's old
     password still logs in, and her old token added a level to a released pack, which can't be
     undone. `GET /testers` doesn't list `dee`, and `dee2` gets 403 for `DELETE /testers/dee`.
     Should there only ever be one designer?

   A restart with her own name and a new password does shut the thief out.
2. **A full server also stops some of what players fetch.** README.md's limits name only new
   solutions and logins. On the full 64 MB server, a guest's `GET /levels?limit=200` got 503 on each
   of four tries over 30 s, and the largest pack got 503 just after each restart. A player's first
   win got 507, and revising the crowded level got 500. No request crashed it, and with 256 MB the
   pack, a preview and a revision all worked. Is raising `STET_MEMORY` enough of a remedy?
3. **An addition can get 409 `out_of_order`, which the ticket doesn't list** (NOTES.md's two open
   questions). `bay` refuses a bonus level that climbs a wall. It also refuses an easier Drift that
   requires nothing, just before `drift`, even once a shortcut has left `drift` requiring nothing
   either. The ticket's reason for the route is to put an easier level in such a place.
4. **A name can look just like another member's.** `dеe`, with a Cyrillic е, may join, and is then
   in public rankings as if it were the designer. Should such names be refused?

### What's called proved
- No claim says that a level which isn't refused is really added. In a scratch copy, `add_level` was
  made to answer as for a repeat at position 7, adding nothing, and all 13 of its claims were still
  proved. The program as committed does add the level.
- "A player's two limits are the only exceptions" to accepting a win leaves out a full server.
