// The headings and tables that the report's sections share.
import unicode { Align }

// Control characters in a cell are replaced, so a folder's name can't forge a line of the report.
pub fn grid(columns: [(Str, Align)], take rows: List<List<Text>>) -> Text {
  rows.insert(0, columns.map(column => Text(column.0)))
  aligned = unicode.format_table(rows, columns.map(column => column.1))
  aligned.lines().map(line => "  {line.trim_end()}\n").join("")
}

// A titled table of the first `top` items, which says how many it leaves out.
pub fn listing<T>(
  title: Str,
  columns: [(Str, Align)],
  items: [T],
  top: Int,
  row: fn(T) -> List<Text>,
) -> Text {
  if items.is_empty() { return "{title}: none\n" }
  left_out = if items.size > top { "  and {items.size - top} more\n" } else { "" }
  "{title}: {items.size}\n{grid(columns, items.first_items(top).map(row))}{left_out}"
}
