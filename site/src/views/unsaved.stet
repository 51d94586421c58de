// What has been typed, and isn't in the office yet.
import router

// While this is drawn, a link, Back or a reload asks first.
pub view AskBeforeLeaving() {
  task ask { await router.ask_before_leaving("Leave without saving?") }
}

// A field that's saved by Enter, or when the focus leaves it.
pub view SavedField(saved: Str, on.save: Text, ...input) {
  var typed: Text? = none

  <input
    value={@typed else saved}
    on.input={@typed = value}
    on.change={
      @typed = none
      on.save(value)
    }
    on.blur={@typed = none}
    ...
  />
  if @typed is some(text) and text != saved { <AskBeforeLeaving/> }
}
