// What a pipeline reports about one version of a dataset.
import json { Json }
import ./contract { ColumnName, Count, TypeName }

// `values` has all of the column's distinct values, apart from null. It's none if the pipeline
// didn't collect them.
pub data ColumnProfile { type_name: TypeName, nulls: Count, values: List<Text>? = none }
pub data Profile { rows: Count, columns: Map<ColumnName, ColumnProfile> }

pub ColumnProfile is Json { type_name as "type" }
pub Profile is Json

// Returns a column whose statistics no real data could have. Such a profile mustn't be judged,
// since an empty list of values would pass whatever the column really holds.
pub fn Profile.impossible_column(self) -> ColumnName? {
  for name, column in @columns {
    if column.nulls > @rows { return name }
    if column.values is some(values) and values.is_empty() != (column.nulls == @rows) {
      return name
    }
  }

  none
}

// Whether the two say the same of the data, in whatever order they list columns and values.
pub fn Profile.is_same_as(self, other: Profile) -> Bool {
  @rows == other.rows
    and @columns.all((name, _) => other.columns.has(name))
    and other.columns.all((name, theirs) => {
      @columns.get(name) is some(ours) and ours.is_same_as(theirs)
    })
}

fn ColumnProfile.is_same_as(self, other: ColumnProfile) -> Bool {
  if @type_name != other.type_name or @nulls != other.nulls { return false }
  @values == other.values
    or (@values is some(ours) and other.values is some(theirs) and Set.of(ours) == Set.of(theirs))
}
