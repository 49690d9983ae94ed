// The routes for levels.
import error
import json { Json }
import server/http { IfSignedIn, Later, Request, Response, Staff }
import server/verbs { Verbs }
import ./access
import ./arrivals { Arrivals }
import ./design { Design, Draft }
import ./game { Trick }
import ./paging { Listing, Wanted }
import ./puzzle { Puzzle }
import ./replays { Replays }
import ./revising
import ./state { check_id, database, new_solution_key, Level, Slug, State }

// A revision replays every solution to its level, and then ranks them all in one change.
pub const revision_limits = http.Options { cpu: 60s, time_limit: 10m, memory: 1 << 30 }

pub fn add_routes(edit router: http.Router<Text>) {
  router.with(revision_limits, group => group.write("PUT /levels/:id", save))
  router.read("GET /levels", list)
  router.read("GET /levels/:id", show)
  router.read("GET /levels/:id/design", show_design)
}

// A level as it's played. This never has the solution.
pub data LevelView is Json {
  id: Text,
  revision: Int,
  title: Text,
  puzzle: Puzzle,
  par: Int,
  requires: List<Trick>,
}

pub fn view_of(id: Str, level: Level) -> LevelView {
  current = level.design
  LevelView {
    id,
    revision: level.revision,
    title: current.title,
    puzzle: current.puzzle,
    par: current.win.length,
    requires: level.requires,
  }
}

fn list(visitor: IfSignedIn<Text>, request: Request, wanted: Wanted) -> Listing<LevelView> {
  database.read(request, state => list_for(state, visitor, wanted))
}

pub fn list_for(state: State, visitor: IfSignedIn<Text>, wanted: Wanted) -> Listing<LevelView> {
  claim every item in result.items {
    state.levels.row(item.id) is some(level)
      and item == view_of(item.id, level)
      and (level.release is not none or not access.is_player(visitor))
  }

  paging.listing(state.levels.all().page(wanted.from, wanted.limit, (id, level) => {
    if access.can_see_level(access.role_of(visitor), level) { view_of(id, level) } else { none }
  }))
}

fn show(visitor: IfSignedIn<Text>, request: Request, id: Slug) -> LevelView {
  database.read(request, state => level_for(state, visitor, id))
}

pub fn level_for(state: State, visitor: IfSignedIn<Text>, id: Slug) -> LevelView {
  view_of(id, access.level(state, access.role_of(visitor), id))
}

pub data DesignView is Json {
  level: LevelView,
  solution: Text,
  uses: List<Trick>,
  bypassed: List<Trick>,
}

pub fn design_view_of(id: Str, level: Level) -> DesignView {
  DesignView {
    level: view_of(id, level),
    solution: level.design.solution,
    uses: level.design.win.tricks,
    bypassed: level.design.intended.filter(trick => not level.requires.has(trick)),
  }
}

fn show_design(_: Staff<Text>, request: Request, id: Slug) -> DesignView {
  database.read(request, state => design_view_of(id, error.found(state.levels.get(id))))
}

fn save(designer: Staff<Text>, request: Request, id: Str, body: Later<Draft>) -> Response {
  arrival = Arrivals.next()
  check_id(id)
  checked = Design(body.read())

  // This is as large as the level's solutions, so it's frozen to keep the read from copying it.
  replays = database.read(request, state => Frozen.of(Replays(state.solutions, id, checked.puzzle)))
  database.write(request, designer, (state, tx) => {
    arrivals.accept(edit state, id, arrival)
    is_new = not state.levels.has(id)
    level = revising.save(edit state, new_solution_key(edit tx, id), checked, replays, tx.now)
    http.json_of(if is_new { 201 } else { 200 }, design_view_of(id, level))
  })
}
