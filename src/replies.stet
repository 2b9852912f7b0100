// The replies that several routes share, and the refusals that name what the client sent.
import error
import format
import json { Json }
import server/http { Response }
import ./access { TakenParent }
import ./differences { Preview }
import ./contract { Definition, Name }
import ./lineage
import ./state { database, Saved, SavedTable, State }

pub type PageSize = Int where 1 <= it <= 1_000
pub data Paging is http.Query { from: Text = "", limit: PageSize = 100 }

pub data Listing { names: List<Text>, next: Text? }
pub Listing is Json { writes_null = true }

// An empty `inherits` is an unknown name, and not a wish for every row.
pub data Filter { inherits: Text? = none }
pub Filter is http.Query { null_is_none = false }

// Fails with 404 if the filter names a definition that doesn't exist.
pub fn Filter.ancestor_in(self, state: State) -> Name? {
  name = Name.of(try @inherits)
  if name is some(ancestor) and state.definitions.has(ancestor) { return ancestor }
  fail error.not_found()
}

// Lists the rows that are in `only`, or all of them if that's none.
pub fn listing(rows: SavedTable, paging: Paging, only: Set<Name>?) -> Listing {
  page = rows.all().page<Text>(paging.from, paging.limit, (name, _) => {
    if only is some(names) and not names.has(name) { none } else { name }
  })

  Listing { names: page.items, next: page.next }
}

// `owner` is the member's name, so that a reader knows whom to ask for a change.
pub data SavedView is Json {
  name: Text,
  owner: Text,
  revision: Int,
  definition: Frozen<Definition>,
}

pub fn view(name: Name, saved: Saved) -> SavedView {
  owner = database.members().get(saved.owner) else panic("members are never removed")
  SavedView { name, owner: owner.name, revision: saved.revision, definition: saved.definition }
}

data Receipt is Json { name: Text }

pub fn receipt(name: Name, is_new: Bool) -> Response {
  http.json_of(if is_new { 201 } else { 200 }, Receipt { name })
}

// A failure whose reply says more than an `error.Error` can, such as a name that the client sent.
// The library doesn't know it, so it has to be caught before it leaves a write or a route.
pub data Refusal { response: Response }

fn conflict<T: Json>(body: T) -> Refusal { Refusal { response: http.json(409, json.encode(body)) } }

// This has the shape of the server's other errors, with the cycle added for programs to read.
data ErrorBody is Json { error: Text, message: Text, cycle: List<Name>? = none }

pub fn broken_lineage(broken: lineage.Broken) -> Refusal {
  conflict(match broken {
    :cycle(cycle) => ErrorBody { error: "cycle", message: cycle.join(" extends "), cycle }
    :unknown(name) => ErrorBody {
      error: "unknown_definition",
      message: "no definition is named {name}",
    }
  })
}

pub fn taken_parent(parent: TakenParent) -> Refusal {
  message = "the definition {parent.name} was deleted, and another account has taken its name"
  conflict(ErrorBody { error: "unknown_definition", message })
}

data WouldBreak is Json { error: Text, message: Text, preview: format.Flat<Preview> }

pub fn would_break(take preview: Preview) -> Refusal {
  message =
    "this edit would break {preview.broken.with_noun("dataset", "datasets")}, so it wasn't saved"
  conflict(WouldBreak { error: "would_break", message, preview: format.Flat(preview) })
}

pub fn impossible_profile(column: Str) -> Response {
  message = "the nulls or values of column {json.quote(column)} contradict the count of rows"
  http.json(400, json.encode(ErrorBody { error: "impossible_profile", message }))
}
