// A number that takes effect as it's typed, since printing or closing doesn't wait for Enter.
import browser

// `children` is an input that's tied to `typed`, whose type says which numbers are allowed. The
// caller has to draw it, since Stet can't tie an input to a var of a generic type.
//
// While the text is refused, Stet puts `typed` back to what it held when the edit began. So typing
// 64 as a fabric's count sends 6 and then the earlier count, of which `work.adjust` makes no step.
pub view NumberField<T: Copy + Owned + Equal>(
  label: Str,
  number: T,
  edit typed: T,
  on.adjust: T,
  children: view(),
) {
  // Undo, a file or another tab can change the number too.
  task follow_number {
    restart on number

    @typed = number
  }

  <label on.beforeinput={end_edit_if_typed_over(event)} on.input={on.adjust(@typed)}>
    {label}
    children()
  </label>
}

// Typing over a number begins another, so this ends the edit first, as Enter would have. Leaving
// the field and coming back won't do, since that replaces refused text and so loses the selection.
action end_edit_if_typed_over(event: TextEvent) {
  overlap if running

  field = browser.event_of(event.handle)?.target else return
  selected = document.get_selection()?.to_string() else return
  if not selected.is_empty() {
    _ = await field.dispatch_event(Event("change", bubbles: true))
  }
}
