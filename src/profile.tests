fn is_possible(rows: Count, nulls: Count, values: List<Text>?) -> Bool {
  column = ColumnProfile { type_name: "string", nulls, values }
  Profile { rows, columns: Map.of_pairs([(ColumnName("c"), column)]) }.impossible_column() is none
}

expect is_possible(5, 0, none) and is_possible(5, 4, some(["a"])) and is_possible(5, 5, some([]))
expect is_possible(0, 0, some([]))
expect not is_possible(5, 6, none)
expect not is_possible(5, 4, some([]))
expect not is_possible(5, 5, some(["a"]))
