// The names that half-typed forms are kept under. A form is offered only the draft that has its own
// name, and browsers hold drafts under these names now, so changing one would strand those.
import page
import ./edition
import ./rules/book { Original }
import ./shelf

pub fn for_village() -> Text { in_open_book("village") }
pub fn for_new_landing() -> Text { in_open_book("new landing") }

// What's typed for one landing is never offered to another that gets its number.
pub fn for_correction(original: Original) -> Text {
  of_edition: Text = if edition.current() is some(it) { " of {it}" } else { "" }
  name = in_open_book("landing {original.id}{of_edition}")
  if shelf.outlasts_reload(original) { return name }

  // After a reload, this number may be another landing's in the same edition. No later form can
  // have this random ending, so the draft is offered on none, and is only listed to copy or
  // discard.
  "{name} {page.uuid()}"
}

// What's typed in the example is never offered to the village's book, or the other way round.
fn in_open_book(form: Str) -> Text {
  if shelf.is_example { "example's {form}" } else { form }
}
