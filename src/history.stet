// The routes for a level's revisions.
import json { Json }
import server/http { IfSignedIn, Request }
import server/members { Members }
import server/store
import server/verbs { Verbs }
import ./access
import ./accounts
import ./paging { Listing, Wanted }
import ./promises
import ./puzzle { Puzzle }
import ./standing { Effect, Standing, Tally }
import ./state { database, Revision, Slug, State }

pub fn add_routes(edit router: http.Router<Text>) {
  router.read("GET /levels/:id/revisions", list)
  router.read("GET /levels/:id/revisions/:number/records", effects)
}

pub data RevisionView is Json { revision: Int, at: Moment, puzzle: Puzzle, records: Tally }

fn list(
  visitor: IfSignedIn<Text>,
  request: Request,
  id: Slug,
  wanted: Wanted,
) -> Listing<RevisionView> {
  database.read(request, state => list_for(state, visitor, id, wanted))
}

pub fn list_for(
  state: State,
  visitor: IfSignedIn<Text>,
  id: Slug,
  wanted: Wanted,
) -> Listing<RevisionView> {
  claim if succeeds {
    every item in result.items {
      state.revisions.row((id, item.revision))
          == Revision { puzzle: item.puzzle, at: item.at, tally: item.records }
        and (promises.is_released_at(state.levels.row(id), item.revision)
          or not access.is_player(visitor))
    }
  }

  first = access.first_revision(state, access.role_of(visitor), id)
  page_from(state.revisions, id, first, wanted)
}

fn page_from(
  revisions: store.Table<(Text, Int), Revision>,
  id: Str,
  first: Int,
  wanted: Wanted,
) -> Listing<RevisionView> {
  rows = revisions.all().under(id).from((id, first)).reversed()
  paging.listing(rows.page(wanted.from, wanted.limit, ((_, number), revision) => {
    RevisionView {
      revision: number,
      at: revision.at,
      puzzle: revision.puzzle,
      records: revision.tally,
    }
  }))
}

pub data EffectView { player: Text, standing: Standing, before: Int?, after: Int? }
pub EffectView is Json { writes_null = true }

fn effects(
  visitor: IfSignedIn<Text>,
  request: Request,
  id: Slug,
  number: Int,
  wanted: Wanted,
) -> Listing<EffectView> {
  everyone = database.members()
  database.read(request, state => effects_for(state, everyone, visitor, id, number, wanted))
}

pub fn effects_for(
  state: State,
  everyone: Members,
  visitor: IfSignedIn<Text>,
  id: Slug,
  number: Int,
  wanted: Wanted,
) -> Listing<EffectView> {
  _ = access.revision(state, access.role_of(visitor), id, number)
  rows = state.effects.all().under((id, number))
  paging.listing(rows.page(wanted.from, wanted.limit, ((_, _, member), effect) => {
    effect_view_of(everyone, member, effect)
  }))
}

pub fn effect_view_of(everyone: Members, member: Str, effect: Effect) -> EffectView {
  EffectView {
    player: accounts.name_of(everyone, member),
    standing: effect.standing(),
    before: effect.before,
    after: effect.after,
  }
}
