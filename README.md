# Proven Puzzle Level Packs

An HTTP service for a puzzle about pushing crates across a tidal beach. The designer drafts levels
with their solutions, testers look for shortcuts, and players fetch released packs and compete for
the shortest solution. The service replays every solution, and replays them all again when a level
is revised.

## Running it

    stet build
    DESIGNER_NAME=dee DESIGNER_PASSWORD='a long password' tmp/main

That makes the designer's account on the first run. It listens on `HOST` and `PORT` (127.0.0.1 and
8080), and keeps its data in `DATA` (data/). Set `HOSTS` to its public names when you deploy it.

In another shell, Dee releases a level that's meant to need the tide:

    api=127.0.0.1:8080
    token() { curl -s $api/$1 --json '{"name":"'$2'","password":"a long password"}' | sed 's/.*"token":"\([^"]*\).*/\1/'; }
    dee="Authorization: Bearer $(token login dee)"
    curl -X PUT $api/levels/drift -H "$dee" --json '{"title":"Drift","solution":"www","requires":["float"],
      "puzzle":{"rows":["-@---","-$=.-","-----","-----"],"tide":{"period":3,"toward":"right"}}}'
    curl -X PUT $api/packs/bay -H "$dee" --json '{"title":"The Bay","levels":["drift"],"teaches":["float"]}'
    curl -X POST $api/packs/bay/release -H "$dee"

Ann pushes the crate around the wall, so the level stops claiming to require `float`:

    ann="Authorization: Bearer $(token join ann)"
    curl $api/levels/drift/solutions -H "$ann" --json '{"moves":"dldrrdru"}'
    curl $api/packs/bay

Dee puts a rock in the way. Ann keeps her credit, but her record is broken:

    curl -X PUT $api/levels/drift -H "$dee" --json '{"title":"Drift","solution":"www","requires":["float"],
      "puzzle":{"rows":["-@---","-$=.-","--#--","-----"],"tide":{"period":3,"toward":"right"}}}'
    curl $api/levels/drift/revisions/2/records
    curl $api/me/records -H "$ann"

## The game

A beach is up to 32 by 32, with rock all around it, one player, and up to 16 crates with a goal each.

    -  sand    #  rock       $  crate              @  player
    .  goal    =  low wall   *  crate on a goal    +  player on a goal

- A solution is up to 1,000 moves: `u`, `d`, `l`, `r`, or `w` to wait.
- The player walks on sand and on low walls, and pushes one crate at a time onto empty sand or an
  empty goal. A move that can't be made spoils the solution.
- The tide comes in after every `period` moves (2 to 20), and runs `toward` `up`, `down`, `left` or
  `right`. Each crate with a low wall just ahead floats over it to the sand or goal beyond, unless a
  crate is there, or the player is there or on the wall. They all move at once, so a crate that's
  leaving still blocks another.
- The level is won as soon as every crate is on a goal, after a move and its tide. Later moves
  count toward neither the length nor the tricks.

| Trick | What happens |
|-|-|
| `push` | The player pushes a crate |
| `climb` | The player steps onto a low wall |
| `float` | The tide floats a crate over a low wall |
| `block` | The player or another crate stops a crate from floating |
| `convoy` | One tide floats two or more crates |

A pack `assumes` some tricks and `teaches` others, in order. It can be released unless its levels'
own solutions have one of these problems:

| Flaw | Meaning |
|-|-|
| `unplanned` | A level uses a trick that the pack neither assumes nor teaches |
| `never_used` | No level uses a trick that the pack teaches |
| `too_early` | A level uses a trick, and no earlier one uses the trick that's taught before it |
| `skippable` | The first level to use a taught trick doesn't require it |

## Routes

| Route | Who | What it does |
|-|-|-|
| `POST /join`, `POST /login` | anyone | Takes `name` and `password`, and returns a bearer `token` |
| `POST /logout` | members | Ends the session |
| `PUT`, `DELETE /testers/:name` | designer | Lets a member see and solve drafts, or stops that |
| `PUT /levels/:id` | designer | Drafts or revises a level: `title`, `puzzle`, `solution`, `requires` |
| `GET /levels/:id/design` | designer | Her solution, the tricks it `uses`, and those `bypassed` |
| `PUT /packs/:id` | designer | Drafts a pack: `title`, `levels`, `assumes`, `teaches` |
| `GET /packs/:id/check` | designer | Its `problems`, with levels' positions counted from 0 |
| `POST /packs/:id/release` | designer | Releases a pack and its levels |
| `GET /packs`, `/packs/:id`, `/levels`, `/levels/:id` | anyone | What's released, without solutions. Testers also see drafts |
| `POST /levels/:id/solutions` | members | Takes `moves`, and the `revision` if it's not the current one |
| `GET /levels/:id/solutions` | members | Their own, or everyone's for the designer. `?without=float` finds shortcuts |
| `GET /levels/:id/ranking` | anyone | Each player's shortest solution that still works |
| `GET /levels/:id/revisions` | anyone | The revisions, newest first, with a tally of records |
| `GET /levels/:id/revisions/:number/records` | anyone | Whose record `stands`, or is `longer`, `broken`, `restored` or `still_broken` |
| `GET /me/records` | members | The levels that they've completed, and their ranks |
| `GET /healthz` | anyone | Whether it's up |

A list is `{"items":[…],"next":…}`. Pass `next` as `?from=`, and up to 200 as `?limit=`. A refusal is
`{"error":CODE,"message":…}`, where the code is `blocked_move`, `not_a_win`, `trick_not_used` or
`unknown_level` with 422, and `shortcut`, `out_of_order`, `released`, `level_taken` or
`too_many_solutions` with 409.

A revision is one change, and other writes wait for it. For a level with 100,000 players and a
100-move solution each, that's about 2 s, or 25 s with the slowest beach and solutions that the
limits allow. A revision that needs over 60 s or writes over 64 MiB is refused, and saves nothing.

## What's proved

These hold of the stored data after any request. They take the store library at its word.

- Every level has a stored solution that wins when it's replayed.
- No level claims to require a trick that a stored solution wins without. Every solution that's
  accepted is stored, and none is ever removed.
- An accepted win on a released revision earns completion credit, which is never lost or altered.
- A player's record is their shortest ranked solution that wins the current revision, and is empty
  only if none does.
- A released pack has no `unplanned`, `never_used` or `too_early` trick, however it's revised.

It's also proved that from a legal position, no move or tide loses a crate, or puts one on a wall,
a rock, another crate or the player. Reading the starting position is only tested.

## What's only tested

- That the replay follows the game's rules and names the right tricks, which the proofs above take as
  given. It's compared with a separate model on 10,000 random beaches.
- That good solutions, revisions and packs are accepted, and that `skippable` lessons are found.
- The replies, including the order of a ranking and what a revision did to each record. The whole
  server is compared with a plain list of submissions.
- Who may see what, racing requests, crashes and disk faults. The built server is run with a pack of
  200 of the largest levels.

Each change is also checked at run time: only the designer changes a design or a pack, a released
pack and a level's history never change, and members submit only as themselves.
