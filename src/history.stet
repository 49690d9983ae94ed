// The routes for a level's revisions.
import json { Json }
import server/http { IfSignedIn, Request }
import server/verbs { Verbs }
import ./access
import ./accounts
import ./paging { Listing, Wanted }
import ./puzzle { Puzzle }
import ./standing { Standing, Tally }
import ./state { database, Slug }

pub fn add_routes(edit router: http.Router<Text>) {
  router.read("GET /levels/:id/revisions", list)
  router.read("GET /levels/:id/revisions/:number/records", effects)
}

data RevisionView is Json { revision: Int, at: Moment, puzzle: Puzzle, records: Tally }

fn list(
  visitor: IfSignedIn<Text>,
  request: Request,
  id: Slug,
  wanted: Wanted,
) -> Listing<RevisionView> {
  database.read(request, state => {
    first = access.first_revision(state, access.role_of(visitor), id)
    rows = state.revisions.all().under(id).from((id, first)).reversed()
    paging.listing(rows.page(wanted.from, wanted.limit, ((_, number), revision) => {
      RevisionView {
        revision: number,
        at: revision.at,
        puzzle: revision.puzzle,
        records: revision.tally,
      }
    }))
  })
}

data EffectView { player: Text, standing: Standing, before: Int?, after: Int? }
EffectView is Json { writes_null = true }

fn effects(
  visitor: IfSignedIn<Text>,
  request: Request,
  id: Slug,
  number: Int,
  wanted: Wanted,
) -> Listing<EffectView> {
  everyone = database.members()
  database.read(request, state => {
    _ = access.revision(state, access.role_of(visitor), id, number)
    rows = state.effects.all().under((id, number))
    paging.listing(rows.page(wanted.from, wanted.limit, ((_, _, member), effect) => {
      EffectView {
        player: accounts.name_of(everyone, member),
        standing: effect.standing(),
        before: effect.before,
        after: effect.after,
      }
    }))
  })
}
