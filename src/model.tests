// Runs generated edits against the server, and compares each verdict with a model that has no cache
// and merges nothing. The model looks each setting up through the parents, as a person would. It
// shares no type with the server.
import json { Json }
import random
import server/scenarios { TestClient, kill, start }
import ./scenes { sign_up, with_server }

// There are few of each, so that steps often name the same one.
type Parent = a | b | c | d
type Dataset = orders | users
type Version = v1 | v2
type Column = x | y
type Kind = int | text
type Value = red | green | blue
type Rows = Int where 0 <= it <= 3
type Few<T> = List<T> where it.size <= 3

data Columns<T> { x: T? = none, y: T? = none }

fn Columns.at<T: Copy>(self, column: Column) -> T? {
  if column is :x { @x } else { @y }
}

// None is left out of the JSON, and `some(none)` is a null.
data Rules { kind: Kind?? = none, nullable: Bool? = none, allowed: Few<Value>?? = none }

data Body is Json {
  extends: Few<Parent> = [],
  columns: Columns<Rules> = Columns {},
  min_rows: Rows?? = none,
  max_rows: Rows?? = none,
}

data Statistics { kind: Kind, nulls: Rows = 0, values: Few<Value>? = none }
data Profile is Json { rows: Rows, columns: Columns<Statistics> }

Kind is Json
Value is Json
Rules is Json { kind as "type" }
Statistics is Json { kind as "type" }

// Most generated statistics contradict the count of rows, and the server would only refuse them.
fn Profile.made_possible(self) -> Profile {
  columns = Columns {
    x: @columns.x.map(column => column.made_possible(@rows)),
    y: @columns.y.map(column => column.made_possible(@rows)),
  }

  Profile { rows: @rows, columns }
}

fn Statistics.made_possible(self, rows: Rows) -> Statistics {
  if @nulls >= rows {
    return Statistics { kind: @kind, nulls: rows, values: @values.map(_ => []) }
  }

  if @values?.size == 0 { Statistics { ..self, values: none } } else { self }
}

// What a profile says of the data. That's which values a column has, and not how they're listed.
fn Profile.meaning(self) -> (Rows, List<(Kind, Rows, List<Value>?)?>) {
  columns = Column.all.map(name => @columns.at(name).map(column => {
    (column.kind, column.nulls, column.values.map(values => Value.all.filter(it => values.has(it))))
  }))

  (@rows, columns)
}

type Step =
  | define(Parent, Body)
  | undo_definition(Parent)
  | undefine(Parent)
  | set_contract(Dataset, Body)
  | undo_contract(Dataset)
  | delete_dataset(Dataset)
  | post(Dataset, Version, Profile)
  | withdraw(Dataset, Version)
  | crash

// `versions` is in the order that they were posted. `earlier` has the step that would undo each
// last change, by its path.
type Model {
  definitions: Map<Parent, Body> = Map(),
  contracts: Map<Dataset, Body> = Map(),
  versions: Map<(Dataset, Version), Profile> = Map(),
  earlier: Map<Text, Step> = Map(),
}

fn Model.inherits(self, body: Body, ancestor: Parent) -> Bool {
  body.extends.any(parent => parent == ancestor or @inherits(@definitions[parent], ancestor))
}

fn Model.add_ancestors(self, body: Body, edit order: List<Parent>) {
  for parent in body.extends {
    @add_ancestors(@definitions[parent], edit order)
    order.push_unique(parent)
  }
}

fn Model.ancestors(self, body: Body) -> List<Parent> {
  var order = List<Parent>()
  @add_ancestors(body, edit order)
  order
}

// The body's own setting, or else the one that the winning parent offers.
fn Model.setting<T: Copy + Owned>(self, body: Body, read: fn(Body) -> T?) -> T? {
  read(body) else read(@definitions[try @inherited_writer(body, it => read(it) is not none)])
}

// Each parent offers what it has by itself. A later offer replaces an earlier one, unless its
// writer is one of the earlier parents or an ancestor of one.
fn Model.inherited_writer(self, body: Body, writes: fn(Body) -> Bool) -> Parent? {
  var winner: Parent? = none
  for at, parent in body.extends {
    offered = if writes(@definitions[parent]) {
      parent
    } else {
      @inherited_writer(@definitions[parent], writes) else continue
    }

    if not @inherits(Body { extends: body.extends[..at] }, offered) { winner = offered }
  }

  winner
}

// These are written as the server shows a resolved contract.
data ResolvedRules { kind: Kind?, nullable: Bool, allowed: Few<Value>? }
data Resolved { columns: Columns<ResolvedRules>, min_rows: Rows?, max_rows: Rows? }

ResolvedRules is Json { kind as "type" }
Resolved is Json

fn Model.rules(self, contract: Body, column: Column) -> ResolvedRules? {
  _ = try @setting(contract, body => body.columns.at(column))
  ResolvedRules {
    kind: @setting(contract, body => (try body.columns.at(column)).kind) else none,
    nullable: @setting(contract, body => (try body.columns.at(column)).nullable) else true,
    allowed: @setting(contract, body => (try body.columns.at(column)).allowed) else none,
  }
}

fn Model.resolved(self, contract: Body) -> Resolved {
  Resolved {
    columns: Columns { x: @rules(contract, :x), y: @rules(contract, :y) },
    min_rows: @setting(contract, body => body.min_rows) else none,
    max_rows: @setting(contract, body => body.max_rows) else none,
  }
}

// Each is "column rule".
fn Resolved.violations(self, profile: Profile) -> List<Text> {
  var found = List<Text>()
  if profile.rows < (@min_rows else 0) { found.push("- min_rows") }
  if profile.rows > (@max_rows else 3) { found.push("- max_rows") }
  for column in Column.all {
    wanted = @columns.at(column) else continue
    actual = profile.columns.at(column) else {
      found.push("{column.name} present")
      continue
    }

    if actual.kind != (wanted.kind else actual.kind) { found.push("{column.name} type") }
    if actual.nulls > 0 and not wanted.nullable { found.push("{column.name} nullable") }
    if wanted.allowed is some(allowed) and actual.nulls < profile.rows {
      is_kept = actual.values is some(values) and values.all(value => allowed.has(value))
      if not is_kept { found.push("{column.name} allowed") }
    }
  }

  found
}

fn Model.has_parents(self, body: Body) -> Bool { body.extends.all(name => @definitions.has(name)) }

// Takes the step if it's allowed, and returns the status that the server should answer with.
fn Model.apply(edit self, step: Step) -> Int {
  match step {
    :define(name, body) => {
      if not @has_parents(body) or @inherits(body, name) { return 409 }
      was = @definitions.put(name, body) else return 201
      if was != body { @earlier[definition_path(name)] = :define(name, was) }
      200
    }
    :undo_definition(name) => if @definitions.has(name) {
      @undo(definition_path(name))
    } else {
      404
    }
    :undefine(name) => {
      if not @definitions.has(name) { return 404 }
      bodies = @definitions.values() + @contracts.values()
      if bodies.any(body => body.extends.has(name)) { return 409 }
      _ = @definitions.swap_remove(name)
      _ = @earlier.swap_remove(definition_path(name))
      204
    }
    :set_contract(dataset, body) => {
      if not @has_parents(body) { return 409 }
      was = @contracts.put(dataset, body) else return 201
      if was != body {
        @earlier[contract_path(dataset)] = :set_contract(dataset, was)
      }

      200
    }
    :undo_contract(dataset) => if @contracts.has(dataset) {
      @undo(contract_path(dataset))
    } else {
      404
    }
    :delete_dataset(dataset) => {
      if not @contracts.has(dataset) { return 404 }
      if @versions.keys().any(key => key.0 == dataset) { return 409 }
      _ = @contracts.swap_remove(dataset)
      _ = @earlier.swap_remove(contract_path(dataset))
      204
    }
    :post(dataset, version, profile) => {
      if not @contracts.has(dataset) { return 404 }
      if @versions.get((dataset, version)) is some(existing) {
        return if existing.meaning() == profile.made_possible().meaning() { 200 } else { 409 }
      }

      @versions[(dataset, version)] = profile.made_possible()
      201
    }
    :withdraw(dataset, version) => {
      if not @versions.has((dataset, version)) { return 404 }
      @versions.retain((key, _) => key != (dataset, version))
      204
    }
    :crash => 200
  }
}

fn Model.undo(edit self, path: Text) -> Int {
  status = @apply(@earlier.get(path) else return 409)
  if status == 200 { _ = @earlier.swap_remove(path) }
  status
}

fn definition_path(name: Parent) -> Text { "/definitions/{name.name}" }

fn contract_path(dataset: Dataset) -> Text { "/datasets/{dataset.name}/contract" }

fn version_path(dataset: Dataset, version: Version) -> Text {
  "/datasets/{dataset.name}/versions/{version.name}"
}

fn send(ann: TestClient, step: Step) -> Int {
  reply = match step {
    :define(name, body) => ann.put(definition_path(name), json.encode(body))
    :undo_definition(name) => ann.post("{definition_path(name)}/undo", "")
    :undefine(name) => ann.delete(definition_path(name))
    :set_contract(dataset, body) => ann.put(contract_path(dataset), json.encode(body))
    :undo_contract(dataset) => ann.post("{contract_path(dataset)}/undo", "")
    :delete_dataset(dataset) => ann.delete("/datasets/{dataset.name}")
    :post(dataset, version, profile) => {
      ann.put(version_path(dataset, version), json.encode(profile.made_possible()))
    }
    :withdraw(dataset, version) => ann.delete(version_path(dataset, version))
    :crash => {
      kill()
      start([])
      ann.get("/healthz")
    }
  }

  reply.status()
}

data Shown is Json { inherits: List<Parent>, contract: Resolved }
data Violation { column: Text?, rule: Text, message: Text }

data Verdict is Json {
  dataset: Dataset,
  version: Version,
  passed: Bool,
  violations: List<Violation>,
}

fn Model.expect_verdict(self, ann: TestClient, path: Str, dataset: Dataset, version: Version) {
  reply = ann.get(path)
  profile = @versions.get((dataset, version)) else {
    expect reply.status() == 404
    return
  }

  verdict = json.decode<Verdict>(reply.body)
  expected = @resolved(@contracts[dataset]).violations(profile)
  expect verdict.dataset == dataset and verdict.version == version
  expect verdict.violations.map(it => "{it.column else "-"} {it.rule}").sorted()
    == expected.sorted()
  expect verdict.passed == expected.is_empty()
}

// An edit of either kind, with the path that saves it. An undo's is the one that it would make.
fn Model.edit_of(self, step: Step) -> (Text, Body)? {
  match step {
    :define(name, body) => (definition_path(name), body)
    :undo_definition(name) => @edit_of(try @earlier.get(definition_path(name)))
    :set_contract(dataset, body) => (contract_path(dataset), body)
    :undo_contract(dataset) => @edit_of(try @earlier.get(contract_path(dataset)))
    else => none
  }
}

fn Model.latest(self, dataset: Dataset) -> Version? {
  @versions.keys().last_where(key => key.0 == dataset)?.1
}

fn Model.is_reached(self, dataset: Dataset, step: Step) -> Bool {
  contract = @contracts.get(dataset) else return false
  (step is :define(name, _) | :undo_definition(name) and @inherits(contract, name))
    or (step is :set_contract(edited, _) | :undo_contract(edited) and edited == dataset)
}

data DatasetDifference {
  dataset: Dataset,
  version: Version,
  passed_before: Bool,
  passed_after: Bool,
  added: List<Violation>,
  added_count: Int,
  removed: List<Violation>,
  removed_count: Int,
}

data Preview is Json { reached: Int, changed: Int, broken: Int, changes: List<DatasetDifference> }

fn verdict_of(ann: TestClient, dataset: Dataset) -> Verdict {
  json.decode<Verdict>(ann.get("/datasets/{dataset.name}/verdict").body)
}

fn Verdict.violations_not_in(self, other: Verdict) -> List<Violation> {
  @violations.filter(ours => {
    not other.violations.any(theirs => theirs.column == ours.column and theirs.rule == ours.rule)
  })
}

// Previews an edit, saves it safely, and forces it if that's refused. The preview is compared with
// the verdicts that the server gives before and after, which are in turn compared with the model's.
fn Model.expect_a_true_preview(edit self, ann: TestClient, step: Step) {
  (path, body) = @edit_of(step) else {
    expect send(ann, step) == @apply(step)
    return
  }

  reached = Dataset.all.count(dataset => @is_reached(dataset, step))
  judged = Dataset.all.filter(dataset => @latest(dataset) is not none)
  previewed = ann.post("{path}/preview", json.encode(body))
  @expect_agreement(ann)
  before = judged.map(dataset => verdict_of(ann, dataset))

  saved = if step is :undo_definition(_) | :undo_contract(_) {
    ann.post("{path}/undo?safe=true", "")
  } else {
    ann.put("{path}?safe=true", json.encode(body))
  }

  if saved.status() == 409 { @expect_agreement(ann) }
  status = @apply(step)
  if status == 409 {
    expect previewed.status() == 409 and saved.status() == 409 and saved.body == previewed.body
    return
  }

  expect status == if saved.status() == 409 { send(ann, step) } else { saved.status() }
  lines = before.filter_map(was => {
    now = verdict_of(ann, was.dataset)
    (added, removed) = (now.violations_not_in(was), was.violations_not_in(now))
    if added.is_empty() and removed.is_empty() { return none }
    DatasetDifference {
      dataset: was.dataset,
      version: was.version,
      passed_before: was.passed,
      passed_after: now.passed,
      added_count: added.size,
      added,
      removed_count: removed.size,
      removed,
    }
  })

  broken = lines.filter(line => line.passed_before and not line.passed_after)
  listed = broken + lines.filter(line => not broken.has(line))
  expected = Preview { reached, changed: lines.size, broken: broken.size, changes: listed }
  expect json.decode<Preview>(previewed.body) == expected
  expect (saved.status() == 409) == not broken.is_empty()
  if not broken.is_empty() { expect json.decode<Preview>(saved.body) == expected }
}

fn Model.expect_heirs(self, ann: TestClient, ancestor: Parent) {
  (definitions, datasets) = (
    ann.get("/definitions?inherits={ancestor.name}"),
    ann.get("/datasets?inherits={ancestor.name}"),
  )
  if not @definitions.has(ancestor) {
    expect definitions.status() == 404 and datasets.status() == 404
    return
  }

  heirs = Parent.all.filter(it => @definitions.get(it) is some(body) and @inherits(body, ancestor))
  reached = Dataset.all.filter(it => @is_reached(it, :define(ancestor, Body {})))
  expect definitions.json_at("names") == json.encode(heirs.map(it => it.name))
  expect datasets.json_at("names") == json.encode(reached.map(it => it.name))
}

fn text_at(ann: TestClient, path: Str) -> Body {
  json.decode<Body>(ann.get(path).json_at("definition"))
}

// Asking for every verdict also fills the cache, so the next step has entries to make stale.
fn Model.expect_agreement(self, ann: TestClient) {
  for name, body in @definitions { expect text_at(ann, definition_path(name)) == body }
  for dataset, body in @contracts { expect text_at(ann, contract_path(dataset)) == body }
  for dataset in Dataset.all {
    if @contracts.get(dataset) is some(contract) {
      shown = json.decode<Shown>(ann.get("/datasets/{dataset.name}/contract/resolved").body)
      expect shown == Shown { inherits: @ancestors(contract), contract: @resolved(contract) }
    }

    for version in Version.all {
      @expect_verdict(ann, "{version_path(dataset, version)}/verdict", dataset, version)
    }

    // If it has no versions, any name will do.
    latest = @latest(dataset) else :v1
    @expect_verdict(ann, "/datasets/{dataset.name}/verdict", dataset, latest)
  }
}

// Orders inherits every kind of rule through a diamond, so that even one step has some to lift.
fn first_steps() -> List<Step> {
  strict = Rules { kind: some(:int), nullable: false, allowed: some(some([:red])) }
  breaks_each = Statistics { kind: :text, nulls: 1, values: some([:red, :green]) }
  keeps_each = Statistics { kind: :int, values: some([:red]) }
  [
    :define(:a, Body { columns: Columns { x: strict }, min_rows: some(1), max_rows: some(2) }),
    :define(:b, Body { extends: [:a] }),
    :define(:c, Body { extends: [:a] }),
    :set_contract(:orders, Body { extends: [:b, :c] }),
    :set_contract(:users, Body { extends: [:b] }),
    :post(:orders, :v1, Profile { rows: 3, columns: Columns { x: breaks_each, y: keeps_each } }),
    :post(:users, :v1, Profile { rows: 2, columns: Columns { x: keeps_each, y: breaks_each } }),
  ]
}

fn run(steps: [Step]) {
  with_server(() => {
    ann = sign_up("ann")
    var model = Model {}
    for step in first_steps() { expect send(ann, step) == model.apply(step) }
    model.expect_agreement(ann)
    for step in steps {
      expect send(ann, step) == model.apply(step)
      model.expect_agreement(ann)
    }
  })
}

type Steps = List<Step> where it.size <= 40

test "after any edits, each verdict is the model's" (steps: Steps) with scenarios {
  set_time_limit(120s)
  run(steps)
}

// Generated steps seldom post two profiles that are nearly the same.
test "a repeat is accepted just if it says the same of the data" (
  first: Profile,
  other: Statistics,
  values: Few<Value>,
) with scenarios {
  set_time_limit(120s)
  x = Statistics { kind: :text, values }
  posted = Profile { rows: 3, columns: Columns { ..first.columns, x } }
  alternatives: List<Statistics?> = [
    Statistics { ..x, values: values.reversed() },
    Statistics { ..x, values: Set.of(values).keys() },
    Statistics { ..x, values: other.values },
    Statistics { ..x, kind: other.kind },
    Statistics { ..x, nulls: other.nulls },
    none,
  ]

  repeats =
    alternatives.map(it => Profile { ..posted, columns: Columns { ..posted.columns, x: it } })
  profiles = [posted, Profile { ..posted, rows: first.rows }] + repeats
  run(profiles.map(profile => Step.post(:orders, :v2, profile)))
}

test "each rule can be lifted at each depth, and comes back when that's undone" with scenarios {
  lifts: List<Body> = [
    Body { min_rows: some(none) },
    Body { max_rows: some(none) },
    Body { columns: Columns { x: Rules { kind: some(none) } } },
    Body { columns: Columns { x: Rules { nullable: true } } },
    Body { columns: Columns { x: Rules { allowed: some(none) } } },
  ]

  var steps = List<Step>()
  for lift in lifts {
    for body in [lift, Body {}] { steps.push(:define(:b, Body { ..body, extends: [:a] })) }
    for body in [lift, Body {}] {
      steps.push(:set_contract(:orders, Body { ..body, extends: [:b, :c] }))
    }
  }

  run(steps)
}

// Leaves the setting out half of the time.
fn draw_setting<T: Copy + Owned>(edit rng: random.Rng, choices: [T]) -> T? {
  choices.get(rng.below(2 * choices.size))
}

fn draw_rules(edit rng: random.Rng) -> Rules {
  Rules {
    kind: draw_setting<Kind?>(edit rng, [none, :int, :text]),
    nullable: draw_setting(edit rng, [false, true]),
    allowed: draw_setting<Few<Value>?>(edit rng, [none, some([:red]), some([:red, :green])]),
  }
}

// Generated steps seldom give several definitions the same parents in different orders. That takes
// two that are unrelated, so the first two extend nothing.
fn draw_body(edit rng: random.Rng, possible_parents: [Parent]) -> Body {
  var parents = copy possible_parents
  rng.shuffle(edit parents)
  Body {
    extends: if parents.size < 2 { [] } else { parents.first_items(2 + rng.below(2)) },
    columns: Columns { x: draw_rules(edit rng), y: draw_rules(edit rng) },
    min_rows: draw_setting<Rows?>(edit rng, [none, 1, 2, 3]),
    max_rows: draw_setting<Rows?>(edit rng, [none, 0, 1, 2]),
  }
}

fn draw_definitions(edit rng: random.Rng) -> List<Step> {
  Parent.all.map(name => Step.define(name, draw_body(edit rng, Parent.all[..Int(name)])))
}

// Each setting as JSON, so that they can all be compared alike.
fn Resolved.settings(self) -> List<Text> {
  [json.encode(@min_rows), json.encode(@max_rows)] + Column.all.flat_map(column => {
    rules = @columns.at(column) else ResolvedRules { kind: none, nullable: true, allowed: none }
    [json.encode(rules.kind), json.encode(rules.nullable), json.encode(rules.allowed)]
  })
}

fn settings_under(ann: TestClient, extends: Few<Parent>) -> List<Text> {
  expect send(ann, :set_contract(:orders, Body { extends })) is 200 | 201
  json.decode<Shown>(ann.get("/datasets/orders/contract/resolved").body).contract.settings()
}

// This asks only the server, so it can't share a mistake with the model.
test "an inherited setting is one that a parent has by itself" (seed: u64) with scenarios {
  set_time_limit(120s)
  var rng = random.new(seed)
  with_server(() => {
    ann = sign_up("ann")
    for _ in 0..10 {
      for step in draw_definitions(edit rng) { expect send(ann, step) is 200 | 201 }
      extends = draw_body(edit rng, Parent.all).extends
      parents = extends.map(parent => settings_under(ann, [parent]))
      for at, setting in settings_under(ann, extends) {
        expect parents.any(parent => parent[at] == setting)
      }
    }
  })
}

test "however the parents are tangled, each verdict is the model's" (seed: u64) with scenarios {
  set_time_limit(120s)
  var rng = random.new(seed), steps = List<Step>()
  for _ in 0..4 {
    steps.append(draw_definitions(edit rng))
    steps.push(:set_contract(:orders, draw_body(edit rng, Parent.all)))
  }

  run(steps)
}

fn run_with_previews(steps: [Step]) {
  with_server(() => {
    ann = sign_up("ann")
    var model = Model {}
    for step in first_steps() { expect send(ann, step) == model.apply(step) }
    for step in steps {
      model.expect_a_true_preview(ann, step)
      model.expect_agreement(ann)
      for ancestor in Parent.all { model.expect_heirs(ann, ancestor) }
    }
  })
}

type FewerSteps = List<Step> where it.size <= 20

test "a preview is what its edit goes on to do, and a safe save is refused just if that breaks one" (
  steps: FewerSteps,
) with scenarios {
  set_time_limit(120s)
  run_with_previews(steps)
}

// Generated edits seldom leave a version passing, so that the next one could break it.
test "previews and safe saves are right through tangled parents" (seed: u64) with scenarios {
  set_time_limit(120s)
  var rng = random.new(seed), steps = draw_definitions(edit rng)
  keeps_most = Statistics { kind: :int, values: some([:red]) }
  profile = Profile { rows: 2, columns: Columns { x: keeps_most, y: keeps_most } }
  extends = draw_body(edit rng, Parent.all).extends
  typed = Columns { x: Rules { kind: some(:int) }, y: Rules { kind: some(:int) } }
  steps.push(:set_contract(:orders, Body { extends, max_rows: some(2) }))
  steps.push(:set_contract(:users, Body { extends, columns: typed, min_rows: some(none) }))
  for dataset in Dataset.all { steps.push(:post(dataset, :v2, profile)) }
  for _ in 0..2 { steps.append(draw_definitions(edit rng)) }
  steps.push(:set_contract(:users, draw_body(edit rng, Parent.all)))
  run_with_previews(steps)
}

// Generated steps seldom save the same text twice, or undo what they've just changed.
test "among a few texts that keep being saved, each undo is the model's" (seed: u64)
    with scenarios {
  set_time_limit(120s)
  var rng = random.new(seed), steps = List<Step>()
  bodies: List<Body> = [
    Body {},
    Body { max_rows: some(1) },
    Body { extends: [:b] },
    Body { extends: [:d] },
  ]
  for _ in 0..30 {
    (name, body) = ([Parent.b, Parent.d][rng.below(2)], bodies[rng.below(bodies.size)])
    steps.push(match rng.below(10) {
      0..=2 => :define(name, body)
      3 | 4 => :undo_definition(name)
      5 | 6 => :set_contract(:users, body)
      7 => :undo_contract(:users)
      8 => :undefine(:d)
      else => :crash
    })
  }

  run_with_previews(steps)
}
