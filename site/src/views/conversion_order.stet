import icons { Icon }
import extra/sortable { Sortable }
import widgets/dialog
import ../desk
import ./category { CategoryBadge }
import ./next_round { ConversionDepth }

pub view ConversionOrder() {
  live college = desk.current.college

  <h2>"Conversion order"</h2>
  if @college.conversion_order.is_empty() {
    <p class="muted">"There are no reserved categories yet, so every place is open."</p>
  } else {
    <p class="muted">
      "Drag the categories into order, and choose how far down it conversion goes. "
      "A place converts to Open only when no eligible candidate wants it and someone then takes it. "
      "It stays open for good, and the rest stay reserved."
    </p>
    <Sortable
      items={@college.conversion_order}
      id={code => code}
      name={code => code}
      label="Conversion order"
      on.move={reorder(value)}
    >
      view row(code) { <CategoryRow code={code}/> }
    </Sortable>
    <ConversionDepth/>
  }
}

fn reorder(move: sortable.Move<Text>) {
  desk.attempt((edit office) => {
    var order = copy office.college.conversion_order
    move.apply(edit order, code => code)
    office.set_conversion_order(order)
  })
}

view CategoryRow(code: Str) {
  live college = desk.current.college

  <div class="row category-row">
    <CategoryBadge college={@college} category={code}/>
    <span class="muted">
      {@college.count_of(@college.places_of(code)).with_noun("place", "places")}
    </span>
    if @college.converting().has(code) {
      <span class="status warning end">"May convert"</span>
    } else {
      <span class="status end">"Stays reserved"</span>
    }
    <button class="ghost icon small" aria-label="Remove {code}" on.click={remove_category(code)}>
      <Icon name={icons.trash_2}/>
    </button>
  </div>
}

action remove_category(code: Text) {
  skip if running

  detail = "Its places go, and it's taken off every candidate's categories."
  if await dialog.confirm(
    "Remove {code}?",
    detail,
    accept: "Remove category",
    is_destructive: true,
  ) {
    desk.attempt((edit office) => office.remove_category(code))
  }
}
