// The routes that mark closures and festivals.
import error
import format { Flat }
import json { Json }
import server/http { Request, Response, SignedIn }
import server/verbs { Verbs }
import /src/model/mark { Mark }
import /src/state { database }
import ./common/paging { Paging }
import ./common/query_names

pub fn add_routes(edit router: http.Router<Text>) {
  router.read("GET /marks", list)
  router.write("DELETE /marks/:id", delete)

  // allow(mass-assignment): a planner chooses every field of a mark.
  router.write("POST /marks", add)
}

data MarkReply is Json { id: Text, mark: Flat<Mark> }
data MarksReply is Json { marks: List<MarkReply>, next: Text? }

fn list(_: SignedIn<Text>, request: Request, paging: Paging) -> MarksReply {
  query_names.check(request, takes: query_names.of<Paging>)
  database.read(request, state => {
    page = state.marks.all()
      .page(paging.cursor, paging.limit, (id, mark) => MarkReply { id, mark: Flat(mark) })
    MarksReply { marks: page.items, next: page.next }
  })
}

fn add(caller: SignedIn<Text>, request: Request, mark: Mark) -> Response {
  query_names.check(request, takes: [])
  database.write(request, caller, (state, tx) => {
    if mark.site is some(site_id) {
      error.check(state.sites.has(site_id), "there's no such site", code: "unknown_site")
    }

    id = tx.new_id()
    state.marks.insert(id, mark)
    http.json_of(201, MarkReply { id, mark: Flat(mark) })
  })
}

fn delete(caller: SignedIn<Text>, request: Request, id: Str) -> Response {
  query_names.check(request, takes: [])
  database.write(request, caller, (state, _) => {
    if not state.marks.has(id) { fail error.not_found() }
    state.marks.remove(id)
    http.empty(204)
  })
}
