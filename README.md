# Proven Puzzle Level Packs

This is an HTTP service that publishes the levels of a puzzle about pushing crates across a tidal
beach. Its designer drafts each level with a solution, and says which tricks the level requires.
Testers look for shortcuts that do without those tricks, and players fetch released packs of levels
and compete for the shortest solution.

The service replays every solution. So a level is never released without one that wins, and never
claims to require a trick that a submitted solution wins without. When the designer revises a level,
the service replays them all again, and shows whose records still stand.

## Running it

Build the server, and start it with a name and a password for the designer. The first start makes her
account, and keeps the data in data/.

    stet build
    DESIGNER_NAME=dee DESIGNER_PASSWORD='a long password' tmp/main

In another shell, Dee logs in and releases a level. Its crate is meant to float over a low wall on the
tide, so her solution is to wait three times:

    api=127.0.0.1:8080
    token() { curl -s $api/$1 --json '{"name":"'$2'","password":"a long password"}' | sed 's/.*"token":"\([^"]*\).*/\1/'; }
    dee="Authorization: Bearer $(token login dee)"
    curl -X PUT $api/levels/drift -H "$dee" --json '{"title":"Drift","solution":"www","requires":["float"],
      "puzzle":{"rows":["-@---","-$=.-","-----","-----"],"tide":{"period":3,"toward":"right"}}}'
    curl -X PUT $api/packs/bay -H "$dee" --json '{"title":"The Bay","levels":["drift"],"teaches":["float"]}'
    curl -X POST $api/packs/bay/release -H "$dee"

Ann joins, and pushes the crate around the wall. The pack then shows that the level no longer requires
`float`:

    ann="Authorization: Bearer $(token join ann)"
    curl $api/levels/drift/solutions -H "$ann" --json '{"moves":"dldrrdru"}'
    curl $api/packs/bay

Dee puts a rock in the way. Ann keeps her credit, but her record is broken:

    curl -X PUT $api/levels/drift -H "$dee" --json '{"title":"Drift","solution":"www","requires":["float"],
      "puzzle":{"rows":["-@---","-$=.-","--#--","-----"],"tide":{"period":3,"toward":"right"}}}'
    curl $api/levels/drift/revisions/2/records
    curl $api/me/records -H "$ann"

A revision is live at once. So next time she stages it as a trial, which only she and her testers can
see. She checks what publishing it would do, and then publishes it:

    curl -X PUT $api/levels/drift/trial -H "$dee" --json '{"title":"Drift","solution":"www","requires":["float"],
      "puzzle":{"rows":["-@--#","-$=.-","--#--","-----"],"tide":{"period":3,"toward":"right"}}}'
    curl $api/levels/drift/trial/check -H "$dee"
    curl $api/levels/drift/trial/publish -H "$dee" --json '{"trial":1}'

Before you deploy it, read [Operating it](#operating-it) and [Limits](#limits). To see how far you can
rely on it, read [What's proved](#whats-proved) and [What's only tested](#whats-only-tested).

## The game

A beach is up to 32 by 32, with rock all around it, one player, and up to 16 crates with a goal each.

    -  sand    #  rock       $  crate              @  player
    .  goal    =  low wall   *  crate on a goal    +  player on a goal

- A solution is up to 1,000 moves: `u`, `d`, `l`, `r`, or `w` to wait.
- The player walks on sand and on low walls, and pushes one crate at a time onto empty sand or an
  empty goal. A move that can't be made spoils the solution.
- The tide comes in after every `period` moves (2 to 20), and runs `toward` `up`, `down`, `left` or
  `right`. Each crate with a low wall just ahead floats over it to the sand or goal beyond, unless a
  crate is there, or the player is there or on the wall. They all move at once, so a crate that's
  leaving still blocks another.
- The level is won as soon as every crate is on a goal, after a move and its tide. Later moves
  count toward neither the length nor the tricks.

| Trick | What happens |
|-|-|
| `push` | The player pushes a crate |
| `climb` | The player steps onto a low wall |
| `float` | The tide floats a crate over a low wall |
| `block` | The player or another crate stops a crate from floating |
| `convoy` | One tide floats two or more crates |

A pack `assumes` some tricks and `teaches` others, in order. It can be released unless its levels'
own solutions have one of these problems:

| Flaw | Meaning |
|-|-|
| `unplanned` | A level uses a trick that the pack neither assumes nor teaches |
| `never_used` | No level uses a trick that the pack teaches |
| `too_early` | A level uses a trick, and no earlier one uses the trick that's taught before it |
| `skippable` | The first level to use a taught trick doesn't require it |

## Routes

| Route | Who | What it does |
|-|-|-|
| `POST /join`, `POST /login` | anyone | Takes `name` and `password`, and returns a bearer `token` |
| `POST /logout` | members | Ends the session |
| `GET /testers` | designer | Each tester's `name`, in the order that they joined |
| `PUT`, `DELETE /testers/:name` | designer | Lets a member see and solve drafts and trials, or stops that |
| `PUT /levels/:id` | designer | Drafts or revises a level: `title`, `puzzle`, `solution`, `requires` |
| `GET /levels/:id/design` | designer | Her solution, the tricks it `uses`, and those `bypassed` |
| `PUT /packs/:id` | designer | Drafts a pack: `title`, `levels`, `assumes`, `teaches` |
| `GET /packs/:id/check` | designer | Its `problems`, with levels' positions counted from 0 |
| `POST /packs/:id/release` | designer | Releases a pack and its levels |
| `POST /packs/:id/levels` | designer | Releases the draft `level` in a released pack, at `position` or else last. Returns the pack |
| `GET /packs`, `/packs/:id`, `/levels`, `/levels/:id` | anyone | What's released, without solutions. Testers also see drafts |
| `POST /levels/:id/solutions` | members | Takes `moves`, and the `revision` if it's not the current one |
| `GET /levels/:id/solutions` | members | Their own, or everyone's for the designer. `?without=float` finds shortcuts |
| `GET /levels/:id/ranking` | anyone | Each player's shortest solution that still works |
| `GET /levels/:id/revisions` | anyone | The revisions, newest first, with a tally of records |
| `GET /levels/:id/revisions/:number/records` | anyone | Whose record `stands`, or is `longer`, `broken`, `restored` or `still_broken` |
| `PUT`, `DELETE /levels/:id/trial` | designer | Stages a trial of a released level, from a save's body, or drops it |
| `GET /trials`, `/levels/:id/trial` | testers, designer | Each trial's `level`, `trial` number, `title`, `puzzle`, `par` and `intends` |
| `POST /levels/:id/trial/solutions` | testers, designer | Takes `moves` and `trial`. The reply adds `skips`, the intended tricks that they win without |
| `GET /levels/:id/trial/check` | designer | What publishing would do now: its tally of `records`, its `shortcuts` and the pack's new `problems` |
| `GET /levels/:id/trial/records` | designer | Each player's standing, as the revision would list it |
| `POST /levels/:id/trial/publish` | designer | Takes `trial`, saves that design as `PUT /levels/:id` would, and ends the trial |
| `GET /me/records` | members | The levels that they've completed, and their ranks |
| `GET /healthz` | anyone | Whether it's up |

A list is `{"items":[…],"next":…}`. Pass `next` as `?from=`, and up to 200 as `?limit=`. A refusal is
`{"error":CODE,"message":…}`, where the code is `blocked_move`, `not_a_win`, `trick_not_used`,
`unknown_level` or `bad_position` with 422, `shortcut`, `out_of_order`, `released`, `level_taken`,
`pack_full`, `too_many_solutions`, `not_released`, `stale_trial` or `superseded` with 409, and
`daily_limit` with 429.

## Members

Anyone may join as a player, and the designer chooses which members are testers.

Joining gets 400 if the name has letters from more than one of Latin, Greek and Cyrillic. Members who
already have such a name keep it. **Other look-alikes remain possible,** such as `b0b` for `bob`, or a
name that's all in Cyrillic.

## Revising a level

Saving a changed design makes a new revision. It's refused with `shortcut` if a stored solution wins
it without a trick that it requires, and with `out_of_order` if it gives its released pack a new flaw.

Replaying a crowded level takes a while, and a save or a publish goes on even if the designer hangs
up. It gets `superseded` if one for the same level that arrived later has been accepted meanwhile, even
one that made no revision. It then changes nothing, and its trial stays. If the earlier one finishes
first, both are accepted.

## Adding a level

A released pack can gain a draft level, which is released at once, at its current revision. Positions
count from 0, and the levels from there on move along by one. **It can't be moved or taken out again.**
The reply is 201, unless one of these applies, and then the first of them decides:

| If | The reply |
|-|-|
| The pack is unknown | 404 |
| The pack is a draft | 409 `not_released` |
| The level is unknown | 422 `unknown_level` |
| The pack already has the level | 200, and it stays where it is |
| Another released pack has it | 409 `level_taken` |
| The pack has 200 levels | 409 `pack_full` |
| The position is below 0, or above the number of levels | 422 `bad_position` |
| The level would give the pack a new flaw | 409 `out_of_order` |

So its solution may use only the tricks that the pack assumes or teaches, and none too early. If it's
the first to use a taught trick, it has to require it. A draft pack that lists the level keeps it, and
can't be released while it does.

## Trials

A released level has at most one trial, and numbers them from 1. Shortcuts and pack problems don't
refuse a trial, but they do refuse publishing it, and it then stays in place. An ordinary save leaves
it in place too. A `trial` that isn't the current one's number gets `stale_trial`.

A win on a trial, and the designer's own solution to it, are submitted solutions of the level. They
stay when the trial goes, and later revisions replay them. **One that wins the live revision without
a claimed trick drops that claim at once.** They earn no credit or rank, but a tester may send theirs
again once it's live. They're listed with their `trial`, and a `revision` of null.

A check gives one shortcut for each trick in `intends` that a stored solution wins the trial without:
the shortest win, and of equals the earliest.

## Operating it

The server listens on `HOST` and `PORT`, which default to 127.0.0.1 and 8080. It keeps its data in the
folder `DATA`, which defaults to data/. Set `HOSTS` to its public names when you deploy it.

**Never swap the data while it's in use.** `/healthz` says that the server is up, but not whether
writes work.

### The designer's password

If her password is stolen, restart with her `DESIGNER_NAME` and a new `DESIGNER_PASSWORD`. That
replaces it and ends all her sessions, before any request is served. Then check `GET /testers` for any
that the thief made. If the password is the same or isn't set, her password and sessions stay. No other
member's password can be replaced.

A start with a password stops, says why and changes no account or session if `/join` would refuse the
password, if the name is unset or empty, or if the data has a designer and the name isn't a designer's.

### Data from an earlier release

The first start that sets her password on an earlier release's data may sign her out, even if the
password is the same.

That data may also have several designers. **A start with a password leaves only the one that it
names.** The others can never log in again, and what they stored stays.

## Limits

### What a player may store

A player has two limits. Neither keeps out a solution that earns completion credit, or that disproves
a trick that the level claims. Repeats and refusals don't count.

- **100 solutions to a level.** Past that, one gets `too_many_solutions` unless it beats their record.
- **300 solutions in a UTC day,** over all levels. Past that, even a new record gets `daily_limit`,
  with the seconds until midnight UTC in `Retry-After`. Nothing is stored, so the game can send it
  again then. Every other refusal comes before this one.

So in a day one player's account can store 300 solutions, which is about 0.5 MB at most. Beyond that
it can store one for each released level that it hasn't completed, and one for each claim that it
disproves. **Anyone may join and nothing is removed, so many accounts can still fill a server.** With
`STET_MEMORY=64M` that takes about 38,000 of the longest solutions, or 130 accounts in a day. New
solutions then get 507, and logins get 503, until you raise it. A full server can also refuse first
wins, revisions and large fetches.

Testers and the designer have neither limit. The sender's role at the time of sending decides, and
what a tester stored counts toward both if they become a player. Other writes wait while a solution
is compared with its sender's others for that level, which takes 0.2 s for 100,000 of the longest.

### Crowded levels

A revision first replays its level's solutions, which keeps nobody waiting. It then ranks them all
in one change, and other writes wait for that. These were measured on the slowest beach that the
limits allow:

| The level's solutions | A revision takes | Other writes wait |
|-|-|-|
| 100,000 of 1,000 moves | 15 s | 1 s |
| 500,000 of 100 moves | 13 s | 3 s |
| 500,000 of 1,000 moves | 100 s | 4 s |

A revision fails, and saves nothing, if it keeps another write waiting for 10 s, writes over 64 MiB,
or needs over 1 GiB of memory. It needs up to 1.5 KB for each solution, so leave room for that in
`STET_MEMORY`. At 800,000 of the longest, a level can't be revised. The designer's `?without=` search
replays them too, and gets 504 after 30 s, which is about 200,000 of the longest.

Publishing a trial is a revision, with the same costs. A preview has the same limits, and keeps nobody
waiting. With 500,000 of the longest solutions, a check took 93 s. A page of a trial's records replays
only its own players' solutions, and took 33 s for 200 players with 1,000 each.

A ranking that's read in pages can miss a player who moves up meanwhile.

## What's proved

`stet prove` proves what's in this section, for every input. The next section has what's only tested,
including the jobs that these proofs take as given.

The proofs trust the store library. They say nothing of a request that panics or runs out of time,
which saves nothing. And wherever a rule says that something is accepted, a server whose memory or
disk is full may still refuse it.

### The stored data

These hold after any request, on a server that started empty. Nothing checks them of data that came
from elsewhere.

- Every level has a stored solution that wins when it's replayed.
- A level requires the tricks that the designer listed in `requires`, less those that a stored
  solution wins without. No solution is ever removed or altered.
- A level has all of its revisions, and the newest has the level's own puzzle. A solution that was
  played on a revision wins it. A revision never changes.
- A solution *counts* exactly if it was played on a revision that was already released. So it never
  does if it came with a design, or was played on a draft or a trial. It's filed under its sender.
- A player has completion credit exactly if they have a solution that counts. Credit names a revision
  that they won, and is never lost or altered.
- A player's record is their shortest solution that counts and wins the current revision. It's empty
  only if they have no such solution.
- A revision lists each player who has credit, and nobody else, with the length of their record
  before and after. A record `stands` exactly if it's no longer than before, and the tally counts
  each standing.
- A solution that takes a player's stored count for the day past 300 is kept only if it earns credit
  or changes the level, as disproving a claim does.
- A level is released only with a pack that lists it, and stays released.
- A released pack keeps its title, its tricks and all of its levels, which never swap places. It has
  no `unplanned`, `never_used` or `too_early` trick, whichever levels are added or revised. A
  shortcut can still make a lesson `skippable`.
- A level never reuses a trial's number, and a trial's design never changes under its number.
- Each save and publish carries a number. Once one has changed a level's design, none with an earlier
  number can change that design.

### What's accepted

These are proved of the functions that the routes call, and not of the routes themselves. A route also
refuses a save or a publish that's been superseded.

- A win on a revision that its sender may see is accepted and stored. A player's two limits are the
  only exceptions. Neither applies to a tester or the designer, or keeps out credit or a shortcut
  that disproves a claim, and the quota of 100 never keeps out a record.
- A draft level whose solution wins with the tricks that it requires is refused only for a shortcut.
  A design that's accepted is stored as it was sent.
- A revision is refused if it would give a flaw to a released pack that has none.
- While other writes wait for a revision, it doesn't replay a solution that it replayed beforehand.
  Those earlier replays give the same answers as new ones would.
- A draft pack is released exactly if it has none of the four flaws, and none of its levels is taken.
- A level that's added (201) goes where it was asked to, and is released at its current revision.
  No other level, pack, record or credit changes. A 200 or a refusal changes nothing at all.
- Adding a level that the released pack already has gets 200, whatever the position. Nothing else
  gets 200, so after a 200 or a 201 the pack has the level.
- A released pack with room and no flaws refuses a draft level, at a valid position, exactly if the
  level would give it a flaw. Otherwise it's added.
- A trial is accepted exactly if its level is released, and its solution wins with the tricks that it
  requires. It's stored as it was sent, and so is its solution. A tester's moves for the current trial
  are accepted and stored exactly if they win it.
- Only the trial that's named is published, and that ends it.
- If nothing changes after a preview, publishing succeeds exactly when the preview had no shortcuts
  and no problems. A revision that it makes has the previewed tally, and each player's previewed
  standing. Being superseded counts as a change.
- A preview has a shortcut exactly if a stored solution wins without an intended trick. The search for
  a trick's shortcut finds the shortest, and of equals the earliest.

### What's private

- Adding, changing or removing a draft level, a draft pack or a revision from before a release makes
  no difference to a guest's or a player's reply to any GET, including a refusal. Moves that a player
  sends for a draft get the same 404 as for no level.
- Staging, replacing or dropping a trial makes no difference to those replies either, unless its
  solution disproves a claim. Staging or trying one stores the solution, adds to its sender's count
  for the day and drops any claim that it disproves, and has no other side effect.
- No GET tells a guest, a player or a tester which moves anyone else made, whether in a solution, a
  design or a trial.
- The routes that the table above gives to the designer, and any that's added without being listed
  in src/privacy.stet, need the server's staff role.

Less is proved of the lists that have to leave hidden things out: `/levels`, `/packs`, a tester's
`/trials`, and a level's `revisions` and `solutions`. Each item is one that the caller may see, and a
refusal doesn't depend on what's hidden.

These proofs trust sign-in, and each route to send the reply that was worked out. They don't cover
timing, the reply to an accepted solution, or what's meant to be public: a record's length, the
tricks that a shortcut took out of `requires`, and a revision's number, which counts the drafts too.

### The game

The player and the crates are read from where they're drawn. No move or tide loses a crate, or puts
one on a wall, a rock, another crate or the player.

## What's only tested

`stet test --scripts` tests the rest. Most tests run the whole server on a simulated network, disk and
clock, and those in test/ run the built server.

- **The game.** Tests check how walls, rocks and goals are read, and that a replay follows the game's
  other rules and names the right tricks. It's compared with a separate model on 10,000 random beaches.
- **The routes.** Tests check that each route passes on what was sent, and that its reply shows the
  result and what's stored. That includes a ranking's order and rank numbers, each revision's records,
  which items are on which page, and `next`. The whole server is compared with a plain model of two
  levels, two packs and four members, through late wins, shortcuts, trials, additions, changes of role
  and crashes.
- **Packs.** Tests check that a draft pack is saved, and which problems its check lists. They check
  that a fair revision of a released level is accepted, and which of an addition's refusals comes
  first. Once a shortcut has made a lesson `skippable`, they check which levels the pack takes, and that
  a revision can't do the same to another lesson.
- **Trials.** A preview and a save find the pack's problems with one function, and tests check which
  problems it lists. They check that a preview has a shortcut for every trick that's skipped, that a
  stale number is refused before a trial's moves are replayed, and what their reply `skips`.
- **A player's limits.** Tests check that the day's solutions are counted, that the quota refuses what
  it should, which limit's refusal comes first, and `Retry-After`. The limits are compared with a model
  of their own, through changes of role, crashes and midnights.
- **Overlapping saves.** Tests check that saves and publishes are numbered as they arrive, and that one
  is superseded exactly when it should be, even by one that makes no revision. That's compared with a
  model, for requests that finish in any order, and tried on the built server with a crowded level.
- **Accounts.** Tests check sign-in, roles, which names may join, and that only the designer has the
  staff role. A start with a password has to either stop or leave just that password with a designer's
  rights, and sign out no player or tester. That's compared with a model, after random runs of starts.
- **Secrets.** Scenes are run with and without a secret, to check that it can't be told from any reply,
  even to a write. That includes whether there's a trial.
- **Bad input and faults.** Tests check which ids get 400, requests that race and disks that fail. The
  built server is run with a pack of 200 of the largest levels.

A slower script checks that a crowded level can be revised, previewed and published while people play.
`stet test` doesn't run it, so after `stet build`, run it with:

    PROGRAM=$PWD/tmp/main PORT=8090 URL=http://127.0.0.1:8090 DATA=$(mktemp -d) \
      stet run slow/crowded_level.stet

## What's checked at run time

A change to a design, a trial or a pack is refused unless it's the designer's. That's checked on every
change, and isn't proved.
