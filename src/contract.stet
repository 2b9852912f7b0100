// What a contract or a shared definition says. The two have the same shape.
import json { Json }
import ./precedence { Hierarchy, Parents }

const name_characters =
  ascii_set("abcdefghijklmnopqrstuvwxyzABCDEFGHIJKLMNOPQRSTUVWXYZ0123456789_-.:+=")

// The name of a definition, a dataset or a version. It's part of a path, so it can't be "..".
pub type Name = Text
  where is_name(it), "must be 1 to 200 letters, digits or _-.:+=, with no . first"

fn is_name(text: Str) -> Bool {
  1 <= text.size <= 200
    and not text.starts_with(".")
    and text.bytes.all(byte => name_characters.has(byte))
}

pub type ColumnName = Text where 1 <= it.size <= 1_000
pub type TypeName = Text where 1 <= it.size <= 10_000
pub type Count = Int where it >= 0

// In these two records, a setting that's none is inherited. One that's `some(none)`, which is null
// in JSON, lifts the inherited rule.
pub data ColumnSettings {
  type_name: TypeName?? = none,
  nullable: Bool? = none,
  allowed: List<Text>?? = none,
}

pub data Definition {
  extends: List<Name> = [],
  columns: Map<ColumnName, ColumnSettings> = Map(),
  min_rows: Count?? = none,
  max_rows: Count?? = none,
}

pub ColumnSettings is Json {
  type_name as "type"
  null_is_none = false
}

pub Definition is Json

// A column's rules, with nothing left to inherit. None means that there's no such rule.
pub data Column { type_name: TypeName? = none, nullable: Bool = true, allowed: List<Text>? = none }

// A resolved contract. Its columns are in the order that they were first named.
pub data Contract {
  columns: Map<ColumnName, Column> = Map(),
  min_rows: Count? = none,
  max_rows: Count? = none,
}

pub Column is Json {
  type_name as "type"
  writes_null = true
}

pub Contract is Json { writes_null = true }

// A column's rules as a person would look them up: ask the last layer for each field, and if it
// doesn't say, the one before. None means that no layer names the column.
spec fn looked_up(layers: [Frozen<Definition>], name: ColumnName) -> Column? {
  claim every layer in layers {
    if layer.columns.has(name) { result is not none }
  }

  last = layers.last() else return none
  overridden(looked_up(layers[..layers.size - 1], name), last.columns.get(name))
}

spec fn overridden(inherited: Column?, settings: ColumnSettings?) -> Column? {
  own = settings else return inherited
  parent = inherited else Column { type_name: none, nullable: true, allowed: none }
  Column {
    type_name: own.type_name else parent.type_name,
    nullable: own.nullable else parent.nullable,
    allowed: own.allowed else parent.allowed,
  }
}

spec fn looked_up_rows(layers: [Frozen<Definition>]) -> (Count?, Count?) {
  last = layers.last() else return (none, none)
  (min_rows, max_rows) = looked_up_rows(layers[..layers.size - 1])
  (last.min_rows else min_rows, last.max_rows else max_rows)
}

// Each of these is inherited by itself.
type Setting =
  | min_rows
  | max_rows
  | type_name(ColumnName)
  | nullable(ColumnName)
  | allowed(ColumnName)

fn Definition.settings(self) -> List<Setting> {
  var written = List<Setting>()
  if @min_rows is not none { written.push(:min_rows) }
  if @max_rows is not none { written.push(:max_rows) }
  for name, column in @columns {
    if column.type_name is not none { written.push(:type_name(name)) }
    if column.nullable is not none { written.push(:nullable(name)) }
    if column.allowed is not none { written.push(:allowed(name)) }
  }

  written
}

// `layers` has each parent before its children, and the contract's own definition last. `parents`
// has each one's `extends`, as positions in `layers`.
pub fn resolve(layers: [Frozen<Definition>], take parents: Parents) -> Contract {
  var resolved = overlay(layers)
  if parents.all(extends => extends.size <= 1) { return resolved }
  hierarchy = Hierarchy(parents)
  var winners = Map<List<Int>, Int?>()  // Many settings can have the same writers.
  for setting, writers in disputed(layers, hierarchy) {
    winner = winners.get_or_insert_by(writers, () => hierarchy.winner(writers))
    if winner is some(at) { resolved.take_from(layers[at], setting) }
  }

  resolved
}

// Gives the columns their order, and each setting its last writer's value. That's the whole answer
// unless two layers rank the same ancestors differently.
fn overlay(layers: [Frozen<Definition>]) -> Contract {
  claim (result.min_rows, result.max_rows) == looked_up_rows(layers)
  claim every name: ColumnName { result.columns.get(name) == looked_up(layers, name) }

  var resolved = Contract {}
  for layer in layers { resolved.override_with(layer) }

  resolved
}

// Returns the settings that their last writer may not win, with all of their writers.
fn disputed(layers: [Frozen<Definition>], hierarchy: Hierarchy) -> Map<Setting, List<Int>> {
  var writers = Map<Setting, List<Int>>()
  for at, layer in layers {
    if hierarchy.overtakes_another(at) {
      for setting in layer.settings() { writers[setting] = [] }
    }
  }

  if writers.is_empty() { return writers }
  for at, layer in layers {
    for setting in layer.settings() {
      if edit writers.get(setting) is some(found) { found.push(at) }
    }
  }

  writers
}

fn Contract.take_from(edit self, writer: Definition, setting: Setting) {
  match setting {
    :min_rows => @min_rows = writer.min_rows else none
    :max_rows => @max_rows = writer.max_rows else none
    :type_name(name) => @columns[name].type_name = writer.columns[name].type_name else none
    :nullable(name) => @columns[name].nullable = writer.columns[name].nullable else true
    :allowed(name) => @columns[name].allowed = writer.columns[name].allowed else none
  }
}

fn Contract.override_with(edit self, layer: Definition) {
  claim @min_rows == (layer.min_rows else old @min_rows)
  claim @max_rows == (layer.max_rows else old @max_rows)
  claim every name: ColumnName {
    @columns.get(name) == overridden((old @columns).get(name), layer.columns.get(name))
  }

  if layer.min_rows is some(setting) { @min_rows = setting }
  if layer.max_rows is some(setting) { @max_rows = setting }
  for name, settings in layer.columns {
    @columns.get_or_insert(name, Column {}).override_with(settings)
  }
}

fn Column.override_with(edit self, settings: ColumnSettings) {
  if settings.type_name is some(setting) { @type_name = setting }
  if settings.nullable is some(setting) { @nullable = setting }
  if settings.allowed is some(setting) { @allowed = setting }
}
