// Reads the name=value fields of a report's rows, for tests.

// Returns none if the row has no such field.
pub fn field_in(row: Str, field: Str) -> Text? {
  rest = try row.cut_text(" {field}=").1
  Text(rest.cut(' ').0)
}

// An amount that's left out is 0.
pub fn cents_in(row: Str, field: Str) -> Int {
  amount = field_in(row, field) else return 0
  amount.replace(".", "").to_int() else panic("that's an amount")
}
