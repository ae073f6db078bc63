import extra/data_table { Query }

// A table that isn't paged only draws the rows in view, and would lose the rest on paper. So the
// tables here have a single page, with room for every row.
pub fn query() -> Query { Query { page_size: 1_000_000 } }
