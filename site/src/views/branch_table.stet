// The rows and columns of a table that has a cell for each kind of place.
import fields
import extra/data_table { Column, Query, column }
import ../rules/college { College }

pub data BranchRow { code: Text, name: Text }
pub BranchRow is fields.Fields

// This keeps a category that's called "code" or "name" apart from the row's own fields.
const category_prefix = "category-"

pub fn branch_rows(college: College) -> List<BranchRow> {
  college.branches.map(branch => BranchRow { code: branch.code, name: branch.name })
}

pub fn branch_columns(categories: [Text]) -> List<Column> {
  [column("code", "Branch", sortable: false, cell_class: "card-top")]
    + categories.map(category => column("{category_prefix}{category}", category, has_data: false))
}

pub fn category_of(field: Str) -> Str? { field.strip_prefix(category_prefix) }

// This many fit across portrait A4.
const categories_across = 6

// Paper can't scroll sideways, so it has these tables in place of `shown`, with the same branches.
pub view PrintedTables(
  shown: data_table.table<BranchRow>,
  college: College,
  label: Str,
  cell: view(BranchRow, Text),
) {
  live rows = shown.page.map(row => row.record)

  <div class="printed-tables">
    for at, categories in college.categories().chunks(categories_across) key at {
      <PrintedTable rows={@rows} categories={categories} label={label} cell={cell}/>
    }
  </div>
}

view PrintedTable(
  rows: List<BranchRow>,
  categories: [Text],
  label: Str,
  cell: view(BranchRow, Text),
) {
  live query = Query { page_size: max(rows.size, 1) }
  live part = data_table.table(rows, row => row.code, branch_columns(categories), @query)

  <data_table.Table table={@part} label={label} cards={false} cell={cell}/>
}
