// The routes for the consumers' page. Its address lists the datasets to watch, so it can be
// bookmarked or shared.
import server/http { IfSignedIn, Request, Response }
import server/page
import server/verbs { Verbs }
import ./contract { Name }
import ./judging
import ./pages
import ./state { database }

pub fn add_routes(edit router: http.Router<Text>) {
  router.with(http.Options { cpu: judging.cpu_limit }, group => group.read("GET /", show))
}

type WatchList = List<Name> where it.size <= pages.max_watched
data Watched is http.Query { dataset: WatchList = [] }

fn show(visitor: IfSignedIn<Text>, request: Request, watched: Watched) -> Response {
  if visitor.caller is none { return page.html(200, pages.log_in()) }
  datasets = Set.of(watched.dataset).keys()
  judged = judging.current_each(
    request,
    state => datasets.filter_map(
      dataset => judging.subject(state, dataset, try state.latest_version(dataset))
    ),
    verdict => (verdict.dataset, pages.verdict(verdict)),
  )

  summaries = Map.of_pairs(judged)
  cards = datasets.map(dataset => {
    summary = summaries.get(dataset)
      else pages.no_verdict(has_contract: database.state().contracts.has(dataset))
    pages.card(dataset, summary, others: datasets.filter(other => other != dataset))
  })

  page.html(200, pages.dashboard(datasets, cards))
}
