# Reviews

## 2027-01-07, at 7b643dd

**No bug found.**

### What was tried, on the built server
- About 18,000 random saves, releases, additions, solutions, late wins, trials and publishes, with
  changes of role and kills. Each was compared with a model written for this review, which has its
  own replay of the game. So were the previews, rankings and revisions, read two items at a time.
- Additions at each edge of `position`, with odd bodies, under a reused `Idempotency-Key`, and
  before and after a lesson that a shortcut had made skippable.
- Sixteen callers racing to fill two packs with the same 450 levels, through 11 kills. Both stopped
  at 200. No acknowledged level was lost, none swapped places, and none was in both.
- Strangers, a demoted tester's retry, and odd names, titles, beaches, cursors and revision numbers.
- Data from the first release, which loads and takes an addition. Data reached through a link loads
  too. A second server on the same data, or a journal cut in half, refuses to start and says why.
- A pack of 200 of the largest levels, both of a player's limits, and a 64 MB server that was filled
  with 37,000 of the longest solutions and then restarted.

### For the owner to decide
These follow the tickets, README.md or NOTES.md, but could hurt someone. The worst is first.

1. **Two ways of changing a stolen password leave the thief in, with no warning.**
   - Restart with a new `DESIGNER_PASSWORD` and no `DESIGNER_NAME`. The server starts as usual, and
     logs nothing about it. The old password and token still work, and the new password gets 401.
     NOTES.md says that the setting is ignored. Should that stop the start?
   - Restart with a new password and a new name, `dee2`. That makes a second designer. Dee's old
     password still logs in, and her old token added a level to a released pack, which can't be
     undone. `GET /testers` doesn't list `dee`, and `dee2` gets 403 for `DELETE /testers/dee`.
     Should there only ever be one designer?

   A restart with her own name and a new password does shut the thief out.
2. **A full server also stops some of what players fetch.** README.md's limits name only new
   solutions and logins. On the full 64 MB server, a guest's `GET /levels?limit=200` got 503 on each
   of four tries over 30 s, and the largest pack got 503 just after each restart. A player's first
   win got 507, and revising the crowded level got 500. No request crashed it, and with 256 MB the
   pack, a preview and a revision all worked. Is raising `STET_MEMORY` enough of a remedy?
3. **An addition can get 409 `out_of_order`, which the ticket doesn't list** (NOTES.md's two open
   questions). `bay` refuses a bonus level that climbs a wall. It also refuses an easier Drift that
   requires nothing, just before `drift`, even once a shortcut has left `drift` requiring nothing
   either. The ticket's reason for the route is to put an easier level in such a place.
4. **A name can look just like another member's.** `dеe`, with a Cyrillic е, may join, and is then
   in public rankings as if it were the designer. Should such names be refused?

### What's called proved
- No claim says that a level which isn't refused is really added. In a scratch copy, `add_level` was
  made to answer as for a repeat at position 7, adding nothing, and all 13 of its claims were still
  proved. The program as committed does add the level.
- "A player's two limits are the only exceptions" to accepting a win leaves out a full server.

## 2027-01-07, a second review, at ea463e8

**No bug found.** This one looked where the first didn't. That one's four questions still stand.

### What was tried, on the built server
- 60,000 players on one level: every page of its ranking, with each rank checked. On another of
  theirs, a preview and its published revision listed the same 60,000 standings. None took a second.
- A level with 89,000 of the longest solutions, searched, previewed and revised while 16 callers read
  without a pause. Nothing was refused, and no reader waited over 0.2 s.
- Dropping the trial, replacing it, logging out, SIGTERM and a kill, each during a 6 s publish. It
  finished under SIGTERM, and otherwise published nothing.
- Password recovery, in 24 cases of odd names and passwords: an email address, other case, stray
  spaces, accents, and the longest. The designer can't demote herself, so nor can a thief.
- Getting around the daily limit from one account on a 64 MB server, by 91,000 logins and logouts
  under new `Idempotency-Key`s, and by keys of 20 KB on solutions. Neither made the data grow past
  what README.md says, apart from a journal that's compacted.
- Data from each of the last three releases, and data taken through all five in turn. The replies that
  were compared stayed the same. Going back one release works. Two older ones refused to start on
  data with a trial, and left it unharmed.
- A disk that fills and then has room, which lost no acknowledged solution. A journal with a flipped
  bit, deleted, or short of its last writes after a clean stop, refuses to start. After a kill, a
  shortened one is taken for a torn write: it loads without those writes, and logs the torn line.
- 2,300 random levels in the corners of beaches 32 wide or high, with up to 16 crates, against a
  separate replay. README.md's walk-through as it's written, and `Retry-After` in another time zone.

### For the owner to decide
None of these breaks a written rule, but each could hurt someone. The worst is first.

1. **A save that you've given up on can land later, on top of your correction.** On the level with
   89,000 solutions, Dee sent `PUT /levels/big` and hung up after 1 s (`curl -m 1`). She then sent a
   corrected design, with a rock that stops those solutions partway, so it replays sooner. It got 200,
   as revision 9. A few seconds later the abandoned design was live as revision 10, and nothing told
   her. That happened on all four tries. The two requests overlap, so either order is allowed, but
   README.md's table has revisions that take 100 s, and doesn't say that hanging up won't stop one.
   Should a save be refused if the level was revised after it arrived? Until then, a trial is the
   safe way, since dropping or replacing it does stop a publish that's still replaying.
2. **`/healthz` says 200 while nothing can be saved.** With the journal or the data folder replaced
   under a running server, every solution got 503, and the log said why, but a monitor on that route
   would see nothing. The folder should never be swapped while in use: on one try, ten solutions
   sent in the first instant got 201, and weren't there after a restart on the new folder. Should
   the route fail when writes do?
3. **A ranking that's read in pages can miss its leader.** Ann has 2 moves, Bob 3 and Cat 4. Read
   `?limit=2`, have Cat send a win in 1, and read the next page: it's empty, so Cat is on neither.
   Reading again from the start is right. Is that worth a line for whoever writes the game?
4. **Only the designer can replace a password.** No route changes or resets a player's or a tester's,
   so one who forgets theirs can't reach their credit again, and a thief keeps the account. Demoting
   a tester does keep the thief from the drafts. Should members be able to change their passwords?
