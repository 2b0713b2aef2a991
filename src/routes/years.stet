// The routes that report on one mode in one year.
import error
import json { Json }
import time { Date }
import server/http { Request, SignedIn }
import server/verbs { Verbs }
import /src/method/screening { LeftOutDay }
import /src/model/site { Counter, Mode, Slug }
import /src/state { database, State }
import /src/survey { Survey, Year }

pub fn add_routes(edit router: http.Router<Text>) {
  router.read("GET /years/:year/:mode/days/:site_id", show_days)
}

fn find_counter(state: State, site_id: Str, mode: Mode) -> Counter {
  error.found(error.found(state.sites.get(site_id)).counter(mode))
}

data DayTotal is Json { date: Date, count: Int }
data DaysReply is Json { usable: List<DayTotal>, left_out: List<LeftOutDay> }

fn show_days(
  _: SignedIn<Text>,
  request: Request,
  year: Year,
  mode: Mode,
  site_id: Slug,
) -> DaysReply {
  database.read(request, state => {
    _ = find_counter(state, site_id, mode)
    screened = Survey(state, mode, year).screen(state, site_id)
    DaysReply {
      usable: screened.usable.map(day => DayTotal { date: day.date, count: day.total }),
      left_out: screened.left_out,
    }
  })
}
