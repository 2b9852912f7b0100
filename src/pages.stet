// The markup of the consumers' page.
import markup
import ./contract { Name }
import ./judging { Excerpt }
import ./violations { Violation }

pub const max_watched = 100

const style: Html = embed "pages.style.html"

fn frame(body: Html) -> Html {
  """
    <!doctype html>
    <html lang="en">
    <meta charset="utf-8">
    <meta name="viewport" content="width=device-width, initial-scale=1">
    <title>Contract verdicts</title>
    {style}
    <script type="module" src="/dashboard.js"></script>
    <header><h1>Contract verdicts</h1><span id="status" role="status"></span></header>
    {body}
    </html>
    """
}

pub fn log_in() -> Html {
  frame("""
    <form id="log-in" method="post" action="/login">
      <label>Name <input name="name" autocomplete="username" required></label>
      <label>Password <input name="password" type="password" autocomplete="current-password" required></label>
      <button>Log in</button>
      <button formaction="/join">Create an account</button>
    </form>
    """)
}

pub fn dashboard(datasets: [Name], cards: [Html]) -> Html {
  hint: Html = if cards.is_empty() {
    "<p>Name a dataset that you depend on, and bookmark the page.</p>"
  } else {
    ""
  }

  form: Html = if datasets.size < max_watched {
    """
      <form action="/">
        {hidden_fields(datasets)}
        <label>Dataset <input name="dataset" pattern="(?!\\.)[\\w.:+=\\-]+" maxlength="200" required></label>
        <button>Watch</button>
      </form>
      """
  } else {
    ""
  }

  frame("{form}<main>{hint}{cards}</main>")
}

fn hidden_fields(datasets: [Name]) -> List<Html> { datasets.map(dataset => hidden_field(dataset)) }

fn hidden_field(dataset: Name) -> Html { "<input type='hidden' name='dataset' value='{dataset}'>" }

// `others` are the datasets that stay on the page if this one is taken off it.
pub fn card(dataset: Name, summary: Html, others: [Name]) -> Html {
  """
    <section>
      <header>
        <h2>{dataset}</h2>
        <form action="/">{hidden_fields(others)}<button>Stop watching</button></form>
      </header>
      {summary}
    </section>
    """
}

pub fn no_verdict(has_contract: Bool) -> Html {
  if has_contract {
    "<p>No version has been posted.</p>"
  } else {
    "<p>No dataset has this name yet.</p>"
  }
}

pub fn verdict(brief: Excerpt) -> Html {
  shown = brief.verdict
  about = "Version {shown.version}, posted at {shown.posted_at}"
  if shown.passed { return "<p><b class='passed'>Passed</b> {about}</p>" }

  rows = shown.violations.map(violation_row)
  count = brief.violation_count.with_noun("violation", "violations")
  more: Html = if rows.size < brief.violation_count {
    "<p><a href='/datasets/{shown.dataset}/versions/{shown.version}/verdict'>See all {count}</a></p>"
  } else {
    ""
  }

  """
    <p><b class="failed">Failed</b> {about}, has {count}</p>
    <table><tr><th>Column</th><th>Rule</th><th>Problem</th></tr>{rows}</table>
    {more}
    """
}

fn violation_row(violation: Violation) -> Html {
  column: Html = if violation.column is some(name) {
    "<code>{name}</code>"
  } else {
    "<i>whole dataset</i>"
  }

  rule = if violation.rule is :type_name { "type" } else { violation.rule.name }
  "<tr><td>{column}</td><td>{rule}</td><td>{violation.message}</td></tr>"
}
