// A table that's all on one page, so that it's all printed.
import fields
import extra/data_table { Column, Query }

// The longest list is of shaped pieces: each of ten openings may cut into as many as 201 tiles.
const one_page = Query { page_size: 5_000 }

// With `cards`, each row becomes a card on a phone.
pub view OnePageTable<T: fields.Fields + Owned + Copy>(
  label: Str,
  rows: List<T>,
  id_of: fn(T) -> Text,
  columns: [Column],
  cards: Bool = false,
) {
  var query = one_page
  live table = data_table.table(rows, id_of, columns, @query, on.query: @query = value)

  <data_table.Table table={@table} label={label} cards={cards}/>
}
