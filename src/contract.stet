// What a contract or a shared definition says. The two have the same shape.
import json { Json }
import ./effort { Spend }
import ./precedence { Hierarchy, Parents }

const name_characters =
  ascii_set("abcdefghijklmnopqrstuvwxyzABCDEFGHIJKLMNOPQRSTUVWXYZ0123456789_-.:+=")

// The name of a definition, a dataset or a version. It's part of a path, so it can't be "..".
pub type Name = Text
  where is_name(it), "must be 1 to 200 letters, digits or _-.:+=, with no . first"

fn is_name(text: Str) -> Bool {
  1 <= text.size <= 200
    and not text.starts_with(".")
    and text.bytes.all(byte => name_characters.has(byte))
}

pub type ColumnName = Text where 1 <= it.size <= 1_000
pub type TypeName = Text where 1 <= it.size <= 10_000
pub type Count = Int where it >= 0

// In these two records, a setting that's none is inherited. One that's `some(none)`, which is null
// in JSON, lifts the inherited rule.
pub data ColumnSettings {
  type_name: TypeName?? = none,
  nullable: Bool? = none,
  allowed: List<Text>?? = none,
}

pub data Definition {
  extends: List<Name> = [],
  columns: Map<ColumnName, ColumnSettings> = Map(),
  min_rows: Count?? = none,
  max_rows: Count?? = none,
}

pub ColumnSettings is Json {
  type_name as "type"
  null_is_none = false
}

pub Definition is Json

// Whether `GET` shows the two alike. `==` would miss a change in the order of their columns.
pub fn Definition.has_the_text_of(self, other: Definition) -> Bool {
  Definition { extends, columns, min_rows, max_rows } = other
  @extends == extends
    and @min_rows == min_rows
    and @max_rows == max_rows
    and are_same_in_order(@columns, columns)
}

fn are_same_in_order(
  ours: Map<ColumnName, ColumnSettings>,
  theirs: Map<ColumnName, ColumnSettings>,
) -> Bool {
  claim result == (ours.entry_list() == theirs.entry_list())

  if ours.size != theirs.size { return false }
  for at in 0..ours.size {
    if ours.key_at(at) != theirs.key_at(at) or ours.value_at(at) != theirs.value_at(at) {
      return false
    }
  }

  true
}

// A column's rules, with nothing left to inherit. None means that there's no such rule.
pub data Column { type_name: TypeName? = none, nullable: Bool = true, allowed: List<Text>? = none }

// A resolved contract. Its columns are in the order that they were first named.
pub data Contract {
  columns: Map<ColumnName, Column> = Map(),
  min_rows: Count? = none,
  max_rows: Count? = none,
}

pub Column is Json {
  type_name as "type"
  writes_null = true
}

pub Contract is Json { writes_null = true }

// These are rough costs in nanoseconds, on the high side. A column's name and type are copied, it's
// looked up in the profile, and it may get violations, which are then compared. An allowed value is
// only copied and hashed. A missing column has been timed at about 100, and a value at about 40.
const steps_per_column = 300
const steps_per_allowed_value = 50

// About how many steps it takes to copy it, and to judge a small profile by it.
pub fn Contract.steps_to_judge(self) -> Int {
  @columns
    .map((_, column) => steps_per_column + steps_per_allowed_value * (column.allowed?.size else 0))
    .sum()
}

// Each of these is inherited by itself.
pub type Setting =
  | min_rows
  | max_rows
  | type_name(ColumnName)
  | nullable(ColumnName)
  | allowed(ColumnName)

// What a setting is set to. Only claims use this.
pub type Value = rows(Count?) | type_name(TypeName?) | nullable(Bool) | allowed(List<Text>?)

// None means that the definition doesn't spell this setting out.
pub spec fn Definition.written(self, setting: Setting) -> Value? {
  match setting {
    :min_rows => Value.rows(try @min_rows)
    :max_rows => Value.rows(try @max_rows)
    :type_name(name) => Value.type_name(try (try @columns.get(name)).type_name)
    :nullable(name) => Value.nullable(try (try @columns.get(name)).nullable)
    :allowed(name) => Value.allowed(try (try @columns.get(name)).allowed)
  }
}

// This and `no_rule` don't use the records' defaults, so that a slip in those would be caught.
spec fn unconstrained() -> Column { Column { type_name: none, nullable: true, allowed: none } }

spec fn no_rule(setting: Setting) -> Value {
  Contract { columns: Map(), min_rows: none, max_rows: none }.value(setting)
}

pub spec fn Contract.value(self, setting: Setting) -> Value {
  match setting {
    :min_rows => :rows(@min_rows)
    :max_rows => :rows(@max_rows)
    :type_name(name) => :type_name((@columns.get(name) else unconstrained()).type_name)
    :nullable(name) => :nullable((@columns.get(name) else unconstrained()).nullable)
    :allowed(name) => :allowed((@columns.get(name) else unconstrained()).allowed)
  }
}

pub spec fn writers_of(layers: [Frozen<Definition>], setting: Setting) -> [Int] {
  claim every at in result {
    0 <= at < layers.size and layers[at].written(setting) is not none
  }

  claim every at, layer in layers {
    if layer.written(setting) is not none { result.has(at) }
  }

  claim result.size <= layers.size and every at in result { at <= result[result.size - 1] }

  last = layers.last() else return []
  earlier = writers_of(layers[..layers.size - 1], setting)
  if last.written(setting) is none { earlier } else { earlier + [layers.size - 1] }
}

spec fn value_from(layers: [Frozen<Definition>], writer: Int?, setting: Setting) -> Value {
  at = writer else return no_rule(setting)
  layers.get(at)?.written(setting) else no_rule(setting)
}

// The setting that the layer `at` has when it's resolved by itself.
pub spec fn value_at(
  layers: [Frozen<Definition>],
  parents: Parents,
  at: Int,
  setting: Setting,
) -> Value {
  value_from(layers, precedence.writer_for(parents, writers_of(layers, setting), at), setting)
}

spec fn Contract.has_the_columns_of(self, layers: [Frozen<Definition>]) -> Bool {
  every name: ColumnName {
    @columns.has(name) == any layer in layers { layer.columns.has(name) }
  }
}

pub spec fn Contract.is_resolved_from(
  self,
  layers: [Frozen<Definition>],
  parents: Parents,
) -> Bool {
  @has_the_columns_of(layers) and every setting: Setting {
    @value(setting) == value_at(layers, parents, layers.size - 1, setting)
  }
}

// `layers` has the contract's ancestors, and then its own definition.
pub fn resolve<E>(layers: [Frozen<Definition>], parents: Parents, spend: Spend<E>) -> Contract {
  proved require parents.size == layers.size and precedence.is_lineage(parents)
  claim if succeeds { result.is_resolved_from(layers, parents) }

  var resolved = overlay(layers)
  prove every setting: Setting {
    precedence.ends_with_its_highest(writers_of(layers, setting), parents)
  }

  // A plain chain needs no Hierarchy, whose memory grows with the square of its size.
  if parents.all(extends => extends.size <= 1) {
    prove every setting: Setting {
      resolved.value(setting) == value_at(layers, parents, layers.size - 1, setting)
    } by {
      precedence.the_last_writer_wins_a_chain(parents, writers_of(layers, setting))
    }

    return resolved
  }

  spend(parents.size * parents.sum(extends => extends.size))
  hierarchy = Hierarchy(parents)
  disputes = disputed(layers, hierarchy)
  prove every setting: Setting {
    if not disputes.has(setting) {
      resolved.value(setting) == value_at(layers, parents, layers.size - 1, setting)
    }
  } by {
    precedence.the_last_writer_wins_if_none_overtakes(hierarchy, writers_of(layers, setting))
  }

  var winners = Map<List<Int>, Int?>()  // Many settings can have the same writers.
  for setting, writers in disputes {
    invariant resolved.has_the_columns_of(layers)
    invariant every known, winner in winners {
      winner == precedence.writer_for(parents, known, layers.size - 1)
    }

    invariant every done: Setting {
      _rest.has(done) or resolved.value(done) == value_at(layers, parents, layers.size - 1, done)
    }

    winner = winners.get_or_insert_by(writers, () => hierarchy.winner(writers, spend))
      else panic("a disputed setting has a writer")
    resolved.take_from(layers[winner], setting)
  }

  resolved
}

pub spec fn Definition.is_bare(self) -> Bool {
  @columns.is_empty() and @min_rows is none and @max_rows is none
}

// Returns what `resolve` would if `own` took the place of the last layer, which is bare.
pub fn put_on_top(
  own: Frozen<Definition>,
  inherited: Contract,
  layers: ProofOnly<List<Frozen<Definition>>>,
  parents: ProofOnly<Parents>,
) -> Contract {
  proved require layers.last() is some(last) and last.is_bare()
  proved require inherited.is_resolved_from(layers, parents)
  claim result.is_resolved_from(layers[..layers.size - 1] + [own], parents)

  var resolved = copy inherited
  resolved.override_with(own)
  resolved
}

// Gives the columns their order, and each setting its last writer's value. That's the whole answer
// unless a layer overtakes another.
fn overlay(layers: [Frozen<Definition>]) -> Contract {
  claim result.has_the_columns_of(layers)
  claim every setting: Setting {
    result.value(setting) == value_from(layers, writers_of(layers, setting).last(), setting)
  }

  var resolved = Contract {}
  for at, layer in layers {
    invariant every setting: Setting {
      resolved.value(setting)
        == value_from(layers, writers_of(layers[..at], setting).last(), setting)
    }

    resolved.override_with(layer)
  }

  resolved
}

fn Contract.override_with(edit self, layer: Definition) {
  claim every name: ColumnName {
    @columns.has(name) == ((old @columns).has(name) or layer.columns.has(name))
  }

  claim every setting: Setting {
    @value(setting) == (layer.written(setting) else (old self).value(setting))
  }

  if layer.min_rows is some(setting) { @min_rows = setting }
  if layer.max_rows is some(setting) { @max_rows = setting }
  for name, settings in layer.columns {
    invariant every other: ColumnName {
      @columns.has(other)
        == ((old @columns).has(other) or (layer.columns.has(other) and not _rest.has(other)))
    }

    invariant every other: ColumnName {
      was = (old @columns).get(other) else Column {}
      (@columns.get(other) else Column {})
        == if layer.columns.get(other) is some(own) and not _rest.has(other) {
          Column {
            type_name: own.type_name else was.type_name,
            nullable: own.nullable else was.nullable,
            allowed: own.allowed else was.allowed,
          }
        } else {
          was
        }
    }

    @columns.get_or_insert(name, Column {}).override_with(settings)
  }
}

fn Column.override_with(edit self, settings: ColumnSettings) {
  if settings.type_name is some(setting) { @type_name = setting }
  if settings.nullable is some(setting) { @nullable = setting }
  if settings.allowed is some(setting) { @allowed = setting }
}

// Returns the settings that their last writer may not win, with all of their writers.
fn disputed(layers: [Frozen<Definition>], hierarchy: Hierarchy) -> Map<Setting, List<Int>> {
  claim every setting, writers in result { writers == writers_of(layers, setting) }
  claim every setting: Setting {
    result.has(setting) or every at, layer in layers {
      layer.written(setting) is none or not hierarchy.overtakes_another(at)
    }
  }

  var writers = Map<Setting, List<Int>>()
  for at, layer in layers {
    invariant every _, found in writers { found.is_empty() }
    invariant every setting: Setting {
      writers.has(setting) or every done in 0..at {
        layers[done].written(setting) is none or not hierarchy.overtakes_another(done)
      }
    }

    if hierarchy.overtakes_another(at) {
      for setting in layer.settings() { writers[setting] = [] }
    }
  }

  if writers.is_empty() { return writers }
  spec chosen = writers
  for at, layer in layers {
    invariant every setting: Setting { writers.has(setting) == chosen.has(setting) }
    invariant every setting, found in writers { found == writers_of(layers[..at], setting) }

    add_writer(edit writers, layer, at)
  }

  writers
}

fn add_writer(edit writers: Map<Setting, List<Int>>, layer: Definition, at: Int) {
  claim every setting: Setting { writers.has(setting) == (old writers).has(setting) }
  claim every setting, was in old writers {
    writers[setting] == if layer.written(setting) is none { was } else { was + [at] }
  }

  settings = layer.settings()
  for done, setting in settings {
    invariant every other: Setting { writers.has(other) == (old writers).has(other) }
    invariant every other, was in old writers {
      writers[other] == if settings[..done].has(other) { was + [at] } else { was }
    }

    if edit writers.get(setting) is some(found) { found.push(at) }
  }
}

fn Definition.settings(self) -> List<Setting> {
  claim every setting: Setting { result.has(setting) == (@written(setting) is not none) }
  claim every at, setting in result { not result[..at].has(setting) }

  var found = List<Setting>()
  if @min_rows is not none { found.push(:min_rows) }
  if @max_rows is not none { found.push(:max_rows) }
  for name, column in @columns {
    invariant every at, setting in found { not found[..at].has(setting) }
    invariant every setting: Setting {
      found.has(setting)
        == (@written(setting) is not none
          and not (setting is :type_name(later) | :nullable(later) | :allowed(later)
            and _rest.has(later)))
    }

    if column.type_name is not none { found.push(:type_name(name)) }
    if column.nullable is not none { found.push(:nullable(name)) }
    if column.allowed is not none { found.push(:allowed(name)) }
  }

  found
}

fn Contract.take_from(edit self, writer: Definition, setting: Setting) {
  claim every name: ColumnName { @columns.has(name) == (old @columns).has(name) }
  claim every other: Setting { other == setting or @value(other) == (old self).value(other) }
  claim if writer.written(setting) is some(value) { @value(setting) == value }

  match setting {
    :min_rows => @min_rows = writer.min_rows else none
    :max_rows => @max_rows = writer.max_rows else none
    :type_name(name) => @columns[name].type_name = writer.columns[name].type_name else none
    :nullable(name) => @columns[name].nullable = writer.columns[name].nullable else true
    :allowed(name) => @columns[name].allowed = writer.columns[name].allowed else none
  }
}
