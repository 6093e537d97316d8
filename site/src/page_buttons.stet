// What goes under each table.
import fields
import extra/data_table

// A short table goes without, unless smaller pages were chosen while it was longer.
pub view PageButtons<T: fields.Fields + Owned + Copy>(table: data_table.table<T>) {
  if table.page_count > 1 or table.records.size > data_table.Query {}.page_size {
    <data_table.Footer table={table}/>
  }
}
