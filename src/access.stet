// Which rows a statement may reach. Each takes its tables from one of these functions.
import sql
import server/tables

pub type Cells {}
Cells is tables.Shared { name = "cell" }

pub fn cells() -> sql.Rows<Cells> { Cells.rows().read_only() }
