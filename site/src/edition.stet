// Tells the village's book from those that it has replaced, which gave the same numbers to other
// landings.
import page
import storage

// A replacement is a restored backup or a fresh start. Any other save is a change.
pub type Save = replacement | change

live saved = storage.slot("edition", Text(""), area: :unsent, shows_notice: false)

// This is random, or none if the book has never been replaced.
pub fn current() -> Text? { @saved.found }

// A replacement gets a new edition. If the browser couldn't save that, the next change tries again,
// or it might get the replacement saved under the old book's edition.
pub fn keep_up_with(save: Save) {
  if save == :replacement or @saved.has_failed { @saved.set(page.uuid()) }
}
