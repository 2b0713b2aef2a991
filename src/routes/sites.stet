// The routes for the list of sites.
import error
import format { Flat }
import json { Json }
import server/http { Request, Response, SignedIn }
import server/verbs { Verbs }
import /src/model/site { Site, Slug }
import /src/state { database }

pub fn add_routes(edit router: http.Router<Text>) { router.write("PUT /sites/:site_id", put) }

data SiteReply is Json { id: Text, site: Flat<Site> }

fn put(caller: SignedIn<Text>, request: Request, site_id: Slug, site: Site) -> Response {
  has_counter = site.bicycle is not none or site.vehicle is not none
  error.check(has_counter, "a site needs a bicycle counter, a vehicle counter or both")
  database.write(request, caller, (state, _) => {
    status: u16 = if state.sites.has(site_id) { 200 } else { 201 }
    state.sites.put(site_id, site)
    http.json_of(status, SiteReply { id: site_id, site: Flat(site) })
  })
}
