// Finds the counter that a request's path names.
import error
import ./model/site { Counter, Mode, Site }
import ./state { State }

// Fails with 404 if there's no such site, or it doesn't count that mode.
pub fn find(state: State, site_id: Str, mode: Mode) -> (Site, Counter) {
  site = error.found(state.sites.get(site_id))
  counter = error.found(site.counter(mode))
  (site, counter)
}
