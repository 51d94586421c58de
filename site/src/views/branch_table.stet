// The rows and columns of a table that has a cell for each kind of place.
import fields
import extra/data_table { Column, column }
import ../rules/college { College }

pub data BranchRow { code: Text, name: Text }
pub BranchRow is fields.Fields

// This keeps a category that's called "code" or "name" apart from the row's own fields.
const category_prefix = "category-"

pub fn branch_rows(college: College) -> List<BranchRow> {
  college.branches.map(branch => BranchRow { code: branch.code, name: branch.name })
}

pub fn branch_columns(college: College) -> List<Column> {
  [column("code", "Branch", sortable: false, cell_class: "card-top")] + college.categories()
    .map(category => column("{category_prefix}{category}", category, has_data: false))
}

pub fn category_of(field: Str) -> Str? { field.strip_prefix(category_prefix) }
