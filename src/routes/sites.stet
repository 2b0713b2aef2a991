// The routes for the list of sites.
import error
import format { Flat }
import json { Json }
import server/http { Request, Response, SignedIn }
import server/verbs { Verbs }
import /src/model/site { Site, Slug }
import ./common/paging { Paging }
import /src/state { database }
import ./common/query_names

pub fn add_routes(edit router: http.Router<Text>) {
  router.read("GET /sites", list)
  router.read("GET /sites/:site_id", show)

  // allow(mass-assignment): a planner chooses every field of a site.
  router.write("PUT /sites/:site_id", put)
}

data SiteReply is Json { id: Text, site: Flat<Site> }
data SitesReply is Json { sites: List<SiteReply>, next: Text? }

fn list(_: SignedIn<Text>, request: Request, paging: Paging) -> SitesReply {
  query_names.check(request, takes: query_names.of<Paging>)
  database.read(request, state => {
    page = state.sites.all()
      .page(paging.cursor, paging.limit, (id, site) => SiteReply { id, site: Flat(site) })
    SitesReply { sites: page.items, next: page.next }
  })
}

fn show(_: SignedIn<Text>, request: Request, site_id: Slug) -> SiteReply {
  query_names.check(request, takes: [])
  SiteReply { id: site_id, site: Flat(error.found(database.state().sites.get(site_id))) }
}

fn put(caller: SignedIn<Text>, request: Request, site_id: Slug, site: Site) -> Response {
  query_names.check(request, takes: [])
  has_counter = site.bicycle is not none or site.vehicle is not none
  error.check(has_counter, "a site needs a bicycle counter, a vehicle counter or both")
  database.write(request, caller, (state, _) => {
    status: u16 = if state.sites.has(site_id) { 200 } else { 201 }
    state.sites.put(site_id, site)
    http.json_of(status, SiteReply { id: site_id, site: Flat(site) })
  })
}
