// The routes for players' records.
import json { Json }
import server/http { IfSignedIn, Request, SignedIn }
import server/members { Members }
import server/verbs { Verbs }
import ./access
import ./accounts
import ./paging { Listing, Wanted }
import ./state { Best, Completion, database, Slug, State }

pub fn add_routes(edit router: http.Router<Text>) {
  router.read("GET /levels/:id/ranking", ranking)
  router.read("GET /me/records", own_records)
}

// Players whose solutions are equally short share a rank.
fn rank_of(state: State, level_id: Str, best: Best) -> Int {
  state.records.all_by(it => it.ranking).under(level_id).before((level_id, best.length)).count() + 1
}

pub data Ranked is Json { rank: Int, player: Text, length: Int }

fn ranking(
  visitor: IfSignedIn<Text>,
  request: Request,
  id: Slug,
  wanted: Wanted,
) -> Listing<Ranked> {
  everyone = database.members()
  database.read(request, state => ranking_for(state, everyone, visitor, id, wanted))
}

pub fn ranking_for(
  state: State,
  everyone: Members,
  visitor: IfSignedIn<Text>,
  id: Slug,
  wanted: Wanted,
) -> Listing<Ranked> {
  _ = access.level(state, access.role_of(visitor), id)
  rows = state.records.all_by(it => it.ranking).under(id)
  paging.listing(rows.page(wanted.from, wanted.limit, ((_, member), record) => {
    best = record.best else panic("only a record with a best is in the ranking")
    Ranked {
      rank: rank_of(state, id, best),
      player: accounts.name_of(everyone, member),
      length: best.length,
    }
  }))
}

// `length` and `rank` are null if a revision has broken all of the player's solutions.
pub data OwnRecord { level: Text, completed: Completion, length: Int?, rank: Int? }
pub OwnRecord is Json { writes_null = true }

fn own_records(caller: SignedIn<Text>, request: Request, wanted: Wanted) -> Listing<OwnRecord> {
  database.read(request, state => records_for(state, caller, wanted))
}

pub fn records_for(state: State, caller: SignedIn<Text>, wanted: Wanted) -> Listing<OwnRecord> {
  rows = state.records.all_with_key(it => it.member, caller.id)
  paging.listing(rows.page(wanted.from, wanted.limit, ((level, _), record) => {
    OwnRecord {
      level,
      completed: record.completed,
      length: record.best?.length,
      rank: record.best.map(best => rank_of(state, level, best)),
    }
  }))
}
