// The whole book as one file, to keep safe or to carry to another device.
import browser
import icons { Icon }
import json { Json }
import uploads
import widgets/dialog
import widgets/toasts
import ../rules/book { Book }
import ../shelf

// Each of a Book's fields has a default, so without this wrapper any JSON would pass for one.
data BackupFile { length_book: Book, is_made_up: Bool = false }
BackupFile is Json { is_saved = true }

const keep_the_text = "Download the saved text first, since someone may be able to mend it."

fn download() {
  name = if shelf.is_example { "made-up-example" } else { "fish-length-book" }
  backup = BackupFile { length_book: shelf.current, is_made_up: shelf.is_example }
  Files.download(File([json.encode(backup)], "{name}-{shelf.today()}.json"))
}

fn replace_book(with_book: Book) {
  if not shelf.replace_own(with_book) {
    toasts.show("This browser couldn't save the new book, so nothing has changed.", kind: :error)
  }
}

action restore(file: File) {
  skip if running

  text = await Files.read_text(file)
  backup = json.try_decode<BackupFile>(text else "")
    else return toasts.show("That file isn't a backup of a length book.", kind: :error)
  if backup.is_made_up {
    why = "It can't be restored, since its fish could pass for yours."
    return toasts.show("That backup is of the made-up example. {why}", kind: :error, duration: 0s)
  }

  restored = backup.length_book
  (held, offered) = (shelf.own_landing_count, restored.landings.size)
  detail = if shelf.is_unreadable {
    "Your book can't be read, and the backup has {offered.with_noun("landing", "landings")}. {keep_the_text}"
  } else {
    "Your book has {held.with_noun("landing", "landings")}, and the backup has {offered}."
  }

  if await dialog.confirm(
    "Replace your own book?",
    detail,
    accept: "Replace",
    is_destructive: true,
  ) {
    replace_book(restored)
  }
}

fn download_saved_text() {
  text = shelf.saved_text() else return
  Files.download(File([text], "damaged-book-{shelf.today()}.txt"))
}

action start_afresh() {
  skip if running

  detail = "An empty book will replace the one that can't be read. {keep_the_text}"
  if await dialog.confirm("Start afresh?", detail, accept: "Replace", is_destructive: true) {
    // That yes wasn't about a book that another tab has restored meanwhile.
    if shelf.can_read_own() {
      return toasts.show("The book can be read again, so it was kept.")
    }

    replace_book(Book())
  }
}

pub view DamagedBook() {
  <div class="alert danger stack" role="alert">
    <p>
      "The book that was saved here can't be read. "
      "Nothing in it will change until you start afresh, or restore a backup in Set-up."
    </p>
    <div class="row">
      <button on.click={download_saved_text()}>
        <Icon name={icons.download}/>"Download the saved text"
      </button>
      <button on.click={start_afresh()}>"Start afresh"</button>
    </div>
  </div>
}

pub view Backup() {
  <section class="panel">
    <h2>"Keep it safe"</h2>
    <p>
      "The book is kept in this browser and nowhere else, so clearing the browser's data erases it. "
      "Download a backup every month, and give a copy to someone else."
    </p>
    <div class="row">
      if not shelf.is_current_unreadable {
        <button on.click={download()}><Icon name={icons.download}/>"Download a backup"</button>
      }
      <uploads.FileButton
        accept=".json"
        multiple={false}
        on.files={for file in value { restore(file) }}
      >
        <Icon name={icons.upload}/>"Restore a backup"
      </uploads.FileButton>
    </div>
  </section>
}
