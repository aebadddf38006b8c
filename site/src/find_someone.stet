import fields
import extra/data_table

// The search box for a table of people. A short list has none, unless something is typed in it.
pub view FindSomeone<T: fields.Fields + Owned + Copy>(table: data_table.table<T>) {
  if table.records.size > 10 or table.shown_query.search != "" {
    <data_table.Search table={table} label="Find someone"/>
  }
}
