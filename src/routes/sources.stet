// The routes for devices and contractors, which post counts with a key that a planner gives them.
import error
import json { Json }
import server/account
import server/api_keys
import server/http { Request, Response, SignedIn }
import server/members
import server/verbs { Verbs }
import /src/model/site { Slug }
import /src/state { database, Source }
import ./common/paging { Paging }
import ./common/query_names

pub fn add_routes(edit router: http.Router<Text>) {
  router.read("GET /sources", list)
  router.write("PUT /sources/:id", put)
  router.write("DELETE /sources/:id/key", revoke_key)

  // This may check a password, so it gets a longer time limit.
  router.with(members.slow, group => group.write("POST /sources/:id/key", issue_key))
}

data SourceReply { id: Text, sites: List<Slug>, has_key: Bool, key_issued_by: Text? }
SourceReply is Json { writes_null = true }

data SourcesReply is Json { sources: List<SourceReply>, next: Text? }

fn SourceReply.of(id: Str, source: Source) -> SourceReply {
  SourceReply {
    id,
    sites: source.sites,
    has_key: source.key_id is not none,
    key_issued_by: source.key_issued_by,
  }
}

fn list(_: SignedIn<Text>, request: Request, paging: Paging) -> SourcesReply {
  query_names.check(request, takes: query_names.of<Paging>)
  database.read(request, state => {
    page = state.sources.all()
      .page(paging.cursor, paging.limit, (id, source) => SourceReply.of(id, source))
    SourcesReply { sources: page.items, next: page.next }
  })
}

data Assignment is Json { sites: List<Slug> }

fn put(caller: SignedIn<Text>, request: Request, id: Slug, assignment: Assignment) -> Response {
  query_names.check(request, takes: [])
  database.write(request, caller, (state, _) => {
    for index, site_id in assignment.sites {
      error.check(state.sites.has(site_id), "sites[{index}] isn't a site", code: "unknown_site")
    }

    earlier = state.sources.get(id)
    source = Source {
      sites: assignment.sites,
      key_id: earlier?.key_id,
      key_issued_by: earlier?.key_issued_by,
    }

    state.sources.put(id, source)
    http.json_of(if earlier is none { 201 } else { 200 }, SourceReply.of(id, source))
  })
}

// A new key ends the source's old one. A key outlasts the session that made it, so this needs the
// planner's password unless they logged in during the last ten minutes.
fn issue_key(caller: SignedIn<Text>, request: Request, id: Slug) -> Response {
  query_names.check(request, takes: [])
  password = account.password_if_sent(request)
  api_keys.create(
    request,
    caller,
    password,
    id,
    database,
    password_grace: 10m,
    (state, tx, key) => {
      var source = error.found(state.sources.get(id))
      if source.key_id is some(old_key) { api_keys.revoke(edit tx, :team(id), old_key) }
      planner = tx.members.get(tx.user_id) else panic("only a planner gets here")
      source.key_id = key.id
      source.key_issued_by = planner.name
      state.sources.put(id, source)
      http.json_of(201, SourceReply.of(id, source))
    },
    rights: :team(id),
  )
}

fn revoke_key(caller: SignedIn<Text>, request: Request, id: Slug) -> Response {
  query_names.check(request, takes: [])
  database.write(request, caller, (state, tx) => {
    source = error.found(state.sources.get(id))
    state.sources.put(id, Source { ..source, key_id: none, key_issued_by: none })
    api_keys.revoke_team_keys(edit tx, id)
    http.empty(204)
  })
}
