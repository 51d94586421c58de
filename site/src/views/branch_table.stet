// A table that has a row for each branch and a column for each category, on screen and on paper.
import fields
import extra/data_table { Column, Query, column }
import ../rules/college { College }

pub data BranchRow { code: Text, name: Text }
pub BranchRow is fields.Fields

// This keeps a category that's called "code" or "name" apart from the row's own fields.
const category_prefix = "category-"

fn branch_rows(college: College) -> List<BranchRow> {
  college.branches.map(branch => BranchRow { code: branch.code, name: branch.name })
}

fn branch_columns(categories: [Text]) -> List<Column> {
  [column("code", "Branch", sortable: false, cell_class: "card-top")]
    + categories.map(category => column("{category_prefix}{category}", category, has_data: false))
}

pub fn category_of(field: Str) -> Str? { field.strip_prefix(category_prefix) }

// This many fit across portrait A4.
const categories_across = 6

// Paper can't scroll sideways, so it has tables of its own, with the branches that are on screen.
// They draw `printed_cell` in place of `cell`, and leave out `extra_columns`.
pub view BranchTable(
  college: College,
  label: Str,
  extra_columns: List<Column> = [],
  pins_branch: Bool = false,
  cell: view(BranchRow, Text),
  printed_cell: view(BranchRow, Text) = view(row, field) { cell(row, field) },
) {
  live columns = branch_columns(college.categories()) + extra_columns
  live shown = data_table.table(branch_rows(college), row => row.code, @columns)
  live rows = @shown.page.map(row => row.record)

  <data_table.Table
    table={@shown}
    label={label}
    cards={false}
    class="screen-only"
    class.pin-first={pins_branch}
    cell={cell}
  />
  <div class="printed-tables print-only">
    for at, categories in college.categories().chunks(categories_across) key at {
      <PrintedTable rows={@rows} categories={categories} label={label} cell={printed_cell}/>
    }
  </div>
  if @shown.page_count > 1 { <data_table.Footer table={@shown}/> }
}

view PrintedTable(
  rows: List<BranchRow>,
  categories: [Text],
  label: Str,
  cell: view(BranchRow, Text),
) {
  live query = Query { page_size: max(rows.size, 1) }
  live part = data_table.table(rows, row => row.code, branch_columns(categories), @query)

  <data_table.Table table={@part} label={label} cards={false} cell={cell}/>
}
