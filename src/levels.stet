// The routes for levels.
import json { Json }
import server/http { Request, Response, Staff }
import server/verbs { Verbs }
import ./puzzle { Puzzle }
import ./state { database, Level, Slug, Title }

pub fn add_routes(edit router: http.Router<Text>) { router.write("PUT /levels/:id", save) }

data Draft is Json { title: Title, puzzle: Puzzle }

fn save(designer: Staff<Text>, request: Request, id: Slug, draft: Draft) -> Response {
  database.write(request, designer, (state, _) => {
    is_new = not state.levels.has(id)
    state.levels.put(id, Level { title: draft.title, puzzle: draft.puzzle })
    http.json_of(if is_new { 201 } else { 200 }, draft)
  })
}
