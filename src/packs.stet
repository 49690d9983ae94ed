// The routes for packs.
import error
import json { Json }
import server/http { IfSignedIn, Later, Request, Response, Staff }
import server/verbs { Verbs }
import ./access
import ./design { Title, Tricks }
import ./game { Trick }
import ./levels { LevelView }
import ./pack_order
import ./paging { Listing, Wanted }
import ./releasing
import ./state { check_id, database, LevelIds, Pack, Slug, State }
import ./teaching { Problem, Syllabus }

pub fn add_routes(edit router: http.Router<Text>) {
  router.write("PUT /packs/:id", save)
  router.write("POST /packs/:id/release", release)
  router.write("POST /packs/:id/levels", add_level)
  router.read("GET /packs", list)
  router.read("GET /packs/:id", show)
  router.read("GET /packs/:id/check", check)
}

data PackDraft is Json {
  title: Title,
  levels: LevelIds,
  assumes: Tricks = [],
  teaches: Tricks = [],
} where not teaches.any(trick => assumes.has(trick)), "can't both assume and teach a trick"

data CheckView is Json { is_released: Bool, problems: List<Problem> }

fn check_view_of(state: State, id: Str) -> CheckView {
  pack = error.found(state.packs.get(id))
  CheckView { is_released: pack.is_released, problems: pack_order.problems_of(state, pack) }
}

fn save(designer: Staff<Text>, request: Request, id: Str, body: Later<PackDraft>) -> Response {
  check_id(id)
  draft = body.read()
  syllabus = Syllabus { assumes: draft.assumes, teaches: draft.teaches }
  database.write(request, designer, (state, _) => {
    is_new = not state.packs.has(id)
    releasing.save_draft(edit state, id, Pack {
      title: draft.title,
      levels: draft.levels,
      syllabus,
    })

    http.json_of(if is_new { 201 } else { 200 }, check_view_of(state, id))
  })
}

fn release(designer: Staff<Text>, request: Request, id: Slug) -> Response {
  database.write(request, designer, (state, _) => {
    releasing.release(edit state, id)
    http.json_of(200, check_view_of(state, id))
  })
}

data Addition is Json { level: Slug, position: Int? }

fn add_level(designer: Staff<Text>, request: Request, id: Slug, sent: Addition) -> Response {
  database.write(request, designer, (state, _) => {
    is_new = releasing.add_level(edit state, id, sent.level, sent.position)
    pack = state.packs.get(id) else panic("a pack is never removed")
    http.json_of(if is_new { 201 } else { 200 }, view_of(state, id, pack))
  })
}

fn check(_: Staff<Text>, request: Request, id: Slug) -> CheckView {
  database.read(request, state => check_view_of(state, id))
}

pub data PackSummary is Json { id: Text, title: Text, is_released: Bool, level_count: Int }

fn list(visitor: IfSignedIn<Text>, request: Request, wanted: Wanted) -> Listing<PackSummary> {
  database.read(request, state => list_for(state, visitor, wanted))
}

pub fn list_for(state: State, visitor: IfSignedIn<Text>, wanted: Wanted) -> Listing<PackSummary> {
  claim every item in result.items {
    state.packs.row(item.id) is some(pack)
      and (item.title, item.is_released, item.level_count)
        == (pack.title, pack.is_released, pack.levels.size)
      and (pack.is_released or not access.is_player(visitor))
  }

  paging.listing(state.packs.all().page(wanted.from, wanted.limit, (id, pack) => {
    if not access.can_see_pack(access.role_of(visitor), pack) { return none }
    PackSummary {
      id,
      title: pack.title,
      is_released: pack.is_released,
      level_count: pack.levels.size,
    }
  }))
}

pub data PackView is Json {
  id: Text,
  title: Text,
  is_released: Bool,
  assumes: List<Trick>,
  teaches: List<Trick>,
  levels: List<LevelView>,
}

fn show(visitor: IfSignedIn<Text>, request: Request, id: Slug) -> PackView {
  database.read(request, state => pack_for(state, visitor, id))
}

pub fn pack_for(state: State, visitor: IfSignedIn<Text>, id: Slug) -> PackView {
  view_of(state, id, access.pack(state, access.role_of(visitor), id))
}

fn view_of(state: State, id: Str, pack: Pack) -> PackView {
  PackView {
    id,
    title: pack.title,
    is_released: pack.is_released,
    assumes: pack.syllabus.assumes,
    teaches: pack.syllabus.teaches,
    levels: pack.levels.map(level_id => levels.view_of(level_id, state.listed_level(level_id))),
  }
}
