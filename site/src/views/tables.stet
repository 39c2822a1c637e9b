import extra/data_table { Query }

// Puts all of a table's rows on one page. Unlike a table that isn't paged, its columns then fit
// what's in them, so no frequency or name is cut short.
pub fn whole(row_count: Size) -> Query { Query { page_size: max(row_count, 1) } }
