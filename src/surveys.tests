// A survey that's brought up to date has to say what a new one would, whatever came in between.
import ./contract { Count, Definition }
import ./profile { Profile }
import ./sample_rows { version_row }

// There are few of each, so that steps often name the same one.
type Parent = a | b | c
type Dataset = orders | users | quotes
type Rows = Int where 0 <= it <= 3
type Few<T> = List<T> where it.size <= 2

data Body { extends: Few<Parent> = [], min_rows: Rows? = none }

type Proposal = define(Parent, Body) | set_contract(Dataset, Body)

type Step =
  | save(Proposal)
  | post(Dataset, Rows)
  | withdraw_latest(Dataset)
  | delete_dataset(Dataset)

fn Proposal.as_edit(self) -> Edit {
  (target, body) = match self {
    :define(name, body) => (edits.Target.definition(Name(name.name)), body)
    :set_contract(dataset, body) => (edits.Target.contract(Name(dataset.name)), body)
  }

  extends = body.extends.map(parent => Name(parent.name))
  min_rows = body.min_rows.map(rows => some(Count(rows)))
  Edit { target, definition: Definition { extends, min_rows } }
}

// A deleted version's name is used again. Each `posting` is 0, as in data from before they were
// counted, so a survey can't rely on those.
fn post(edit state: State, dataset: Name, rows: Rows, size: Size = 1) {
  profile_id = state.next_posting().zero_pad(6)
  version = version_row(profile_id, size, posting: 0)
  state.versions.put((dataset, Name("v{state.versions.count_under(dataset)}")), version)
  state.profiles.put(profile_id, Profile { rows, columns: Map() })
}

// Returns false if the dataset has no version.
fn withdraw_latest(edit state: State, dataset: Name) -> Bool {
  version = state.latest_version(dataset) else return false
  state.profiles.remove((state.versions.get((dataset, version)) else panic("it exists")).profile_id)
  state.versions.remove((dataset, version))
  true
}

// A step that the server would refuse is skipped.
fn take_step(edit state: State, step: Step) {
  match step {
    :save(proposal) => state = proposal.as_edit().applied_to(state, "ann") catch _ { return }
    :post(dataset, rows) => {
      if state.contracts.has(Name(dataset.name)) { post(edit state, Name(dataset.name), rows) }
    }
    :withdraw_latest(dataset) => _ = withdraw_latest(edit state, Name(dataset.name))
    :delete_dataset(dataset) => {
      while withdraw_latest(edit state, Name(dataset.name)) {}
      state.contracts.remove(Name(dataset.name))
    }
  }
}

// Orders and users extend b, which extends a. Nothing extends c, and quotes extends nothing.
fn first_state() -> State {
  var state = State {}
  steps: List<Step> = [
    :save(:define(:a, Body { min_rows: 1 })),
    :save(:define(:b, Body { extends: [:a] })),
    :save(:define(:c, Body {})),
    :save(:set_contract(:orders, Body { extends: [:b] })),
    :save(:set_contract(:users, Body { extends: [:b] })),
    :save(:set_contract(:quotes, Body {})),
    :post(:orders, 1),
    :post(:orders, 3),
    :post(:users, 2),
    :post(:quotes, 1),
  ]

  for step in steps { take_step(edit state, step) }
  state
}

type Steps = List<Step> where it.size <= 20

test "a survey that's brought up to date equals a new one" (proposal: Proposal, steps: Steps) {
  var state = first_state(), survey = Survey(proposal.as_edit())
  for step in steps {
    take_step(edit state, step)
    fresh = Survey(proposal.as_edit()).taken_in(state) catch _ { continue }
    survey = survey.taken_in(state)
    expect survey.reached == fresh.reached and survey.findings == fresh.findings
  }
}

test "each way that a harmless edit can come to break a dataset is noticed" {
  proposed = Proposal.define(:a, Body { extends: [:c], min_rows: 2 }).as_edit()
  cases: List<List<Step>> = [
    [:post(:users, 1)],
    [:withdraw_latest(:orders)],
    [:withdraw_latest(:users), :post(:users, 1)],
    [:save(:set_contract(:quotes, Body { extends: [:a] }))],
    [
      :delete_dataset(:users),
      :save(:set_contract(:users, Body { extends: [:b] })),
      :post(:users, 1),
    ],
  ]

  for steps in cases {
    var state = first_state()
    survey = Survey(proposed).taken_in(state)
    for step in steps { take_step(edit state, step) }
    expect not survey.breaks_any() and survey.taken_in(state).breaks_any()
  }
}

test "a change to a definition that only the edit extends is noticed" {
  var state = first_state()
  survey = Survey(Proposal.define(:a, Body { extends: [:c] }).as_edit()).taken_in(state)
  take_step(edit state, :save(:define(:c, Body { min_rows: 3 })))
  expect not survey.breaks_any() and survey.taken_in(state).breaks_any()
}

// Whether a survey of 11 datasets that extend b may be brought up to date inside a write.
fn catches_up_after(make_edit: fn(edit State)) -> Bool {
  var state = first_state()
  for i in 0..9 {
    definition = Definition { extends: ["b"] }
    state = Edit { target: :contract(Name("d{i}")), definition }.applied_to(state, "ann")
    post(edit state, Name("d{i}"), 1)
  }

  proposed = Proposal.define(:a, Body {}).as_edit()
  survey = Survey(proposed).taken_in(state)
  make_edit(edit state)
  survey.caught_up_in(state, proposed.applied_to(state, "ann")) is not none
}

test "a write judges only a few small versions" {
  expect catches_up_after(state => take_step(edit state, :save(:define(:c, Body {}))))
  expect not catches_up_after(state => take_step(edit state, :save(:define(:b, Body {
    extends: [:a],
    min_rows: 1,
  }))))

  expect catches_up_after(state => post(edit state, "orders", 1, size: 3 << 20))
  expect not catches_up_after(state => post(edit state, "orders", 1, size: 5 << 20))
  for posted in [10, 11] {
    expect (posted == 10) == catches_up_after(state => {
      for dataset in heirs.datasets(state, "a").keys()[..posted] { post(edit state, dataset, 1) }
    })
  }
}

// Saves each definition and each contract with the text that it has.
fn save_all_again(edit state: State) {
  again = state.definitions.all()
      .map(row => Edit { target: :definition(row.key()), definition: row.value().definition })
    + state.contracts.all()
      .map(row => Edit { target: :contract(row.key()), definition: row.value().definition })
  for same in again { state = same.applied_to(state, "ann") }
}

test "saves that change nothing leave a survey nothing to judge again" (
  proposal: Proposal,
  steps: Steps,
) {
  var state = first_state()
  for step in steps { take_step(edit state, step) }
  survey = Survey(proposal.as_edit()).taken_in(state) catch _ { return }
  save_all_again(edit state)
  var spent = 0
  caught_up = survey.taken_within(state, reached_by(survey.proposed, state), _ => spent += 1)
  expect spent == 0 and caught_up.findings == survey.findings
}

test "a write doesn't judge many datasets by a wide definition that they share" {
  for (count, should_judge) in [(1, true), (10, false)] {
    var state = first_state()
    columns = Map.of_pairs(
      List.filled_by(50_000, i => (contract.ColumnName("{i}"), contract.ColumnSettings {}))
    )
    state =
      Edit { target: :definition("c"), definition: Definition { columns } }.applied_to(state, "ann")
    for i in 0..count {
      definition = Definition { extends: ["c"] }
      state = Edit { target: :contract(Name("d{i}")), definition }.applied_to(state, "ann")
      post(edit state, Name("d{i}"), 1)
    }

    proposed = Edit {
      target: :definition("c"),
      definition: Definition { columns, min_rows: some(1) },
    }

    caught_up = Survey(proposed).caught_up_in(state, proposed.applied_to(state, "ann"))
    expect (caught_up is not none) == should_judge
  }
}
