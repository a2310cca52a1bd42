// For the number fields that take effect as they're typed.
import browser

// A field whose text is refused goes back to what it held when the edit began. Typing over a number
// begins another, so this ends the edit first, as Enter would have. Leaving the field and coming
// back won't do, since that replaces refused text and so loses the selection.
pub action end_edit_if_typed_over(event: TextEvent) {
  overlap if running

  field = browser.event_of(event.handle)?.target else return
  selected = document.get_selection()?.to_string() else return
  if not selected.is_empty() {
    _ = await field.dispatch_event(Event("change", bubbles: true))
  }
}
