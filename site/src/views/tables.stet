import extra/data_table { Column, Query, column }

// The columns for a row that has a field called `settings`.
pub const settings_columns: List<Column> = [
  column("settings.rx", "RX", sortable: false, numeric: true),
  column("settings.rx_tone", "RX tone", sortable: false, numeric: true),
  column("settings.tx", "TX", sortable: false, numeric: true),
  column("settings.tx_tone", "TX tone", sortable: false, numeric: true),
]

// Puts all of a table's rows on one page. Unlike a table that isn't paged, its columns then fit
// what's in them, so no frequency or name is cut short.
pub fn whole(row_count: Size) -> Query { Query { page_size: max(row_count, 1) } }
