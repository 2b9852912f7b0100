// What a contract or a shared definition says. The two have the same shape.
import json { Json }

const name_characters =
  ascii_set("abcdefghijklmnopqrstuvwxyzABCDEFGHIJKLMNOPQRSTUVWXYZ0123456789_-.:+=")

// The name of a definition, a dataset or a version. It's part of a path, so it can't be "..".
pub type Name = Text
  where is_name(it), "must be 1 to 200 letters, digits or _-.:+=, with no . first"

fn is_name(text: Str) -> Bool {
  1 <= text.size <= 200
    and not text.starts_with(".")
    and text.bytes.all(byte => name_characters.has(byte))
}

pub type ColumnName = Text where 1 <= it.size <= 1_000
pub type TypeName = Text where 1 <= it.size <= 10_000
pub type Count = Int where it >= 0

// In these two records, a setting that's none is inherited. One that's `some(none)`, which is null
// in JSON, lifts the inherited rule.
pub data ColumnSettings {
  type_name: TypeName?? = none,
  nullable: Bool? = none,
  allowed: List<Text>?? = none,
}

pub data Definition {
  extends: List<Name> = [],
  columns: Map<ColumnName, ColumnSettings> = Map(),
  min_rows: Count?? = none,
  max_rows: Count?? = none,
}

pub ColumnSettings is Json {
  type_name as "type"
  null_is_none = false
}

pub Definition is Json
