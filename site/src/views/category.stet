import ../rules/college { College }

const colors: [Literal; 7] = ["cat-1", "cat-2", "cat-3", "cat-4", "cat-5", "cat-6", "cat-7"]

// The class that gives a category its color on every screen.
pub fn category_class(college: College, category: Str) -> Literal {
  at = college.reserved.find(category) else return "cat-open"
  colors[at % colors.size]
}

pub view CategoryBadge(college: College, category: Str) {
  <span class="badge category {category_class(college, category)}">{category}</span>
}
