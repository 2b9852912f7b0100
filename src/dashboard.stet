// The routes for the consumers' page. Its address lists the datasets to watch, so it can be
// bookmarked or shared.
import server/http { Anyone, IfSignedIn, Request, Response, SignedIn }
import server/page
import server/updates
import server/verbs { Verbs }
import ./contract { Name }
import ./judging
import ./pages
import ./quotas
import ./state { database, State }

pub fn add_routes(edit router: http.Router<Text>) {
  router.with(quotas.resolving_routes, group => group.read("GET /", show))
  router.read("GET /dashboard.js", (_: Anyone) => http.asset("text/javascript", script))
  router.stream("GET /events", events)
}

const script: Literal = embed "dashboard.js"

type WatchList = List<Name> where it.size <= pages.max_watched
data Watched is http.Query { dataset: WatchList = [] }

fn show(visitor: IfSignedIn<Text>, request: Request, watched: Watched) -> Response {
  if visitor.caller is none { return page.html(200, pages.log_in()) }
  datasets = Set.of(watched.dataset).keys()
  judged = judging.current_each(
    request,
    state => datasets.filter_map(dataset => (dataset, try state.latest_version(dataset))),
    :brief,
    brief => (brief.verdict.dataset, pages.verdict(brief)),
  )

  summaries = Map.of_pairs(judged)
  cards = datasets.map(dataset => {
    summary = summaries.get(dataset)
      else pages.no_verdict(has_contract: database.state().contracts.has(dataset))
    pages.card(dataset, summary, others: datasets.filter(other => other != dataset))
  })

  page.html(200, pages.dashboard(datasets, cards))
}

// The page fetches itself again at each event.
fn events(caller: SignedIn<Text>, edit out: http.Stream, request: Request, watched: Watched) {
  updates.notify_on_change(request, caller.id, edit out, () => {
    some(update_mark(database.state(), watched.dataset))
  })
}

// Differs after any write that alters what the page shows, and never comes back to what it was,
// since several writes can fall between two looks. An edit to any definition alters it, as this
// runs every second and can't afford to walk a lineage. The cache makes a needless fetch cheap.
fn update_mark(state: State, datasets: [Name]) -> (Int, List<Int>) {
  latest = datasets.filter_map(dataset => {
    state.versions.get((dataset, try state.latest_version(dataset)))?.posting
  })

  (state.last_revision(), latest)
}
