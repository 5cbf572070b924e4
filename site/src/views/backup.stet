// The whole book as one file, to keep safe or to carry to another device.
import browser
import icons { Icon }
import json { Json }
import uploads
import widgets/dialog
import widgets/toasts
import ../rules/book { Book }
import ../shelf

// Each of a Book's fields has a default, so without this wrapper any JSON would pass for one.
data BackupFile { length_book: Book }
BackupFile is Json { is_saved = true }

fn download() {
  name = if shelf.is_example { "made-up-example" } else { "fish-length-book" }
  Files.download(
    File([json.encode(BackupFile { length_book: shelf.current })], "{name}-{shelf.today()}.json")
  )
}

action restore(file: File) {
  skip if running

  text = await Files.read_text(file)
  restored = json.try_decode<BackupFile>(text else "")?.length_book
    else return toasts.show("That file isn't a backup of a length book.", kind: :error)

  (held, offered) = (shelf.own_landing_count, restored.landings.size)
  detail = "Your book has {held.with_noun("landing", "landings")}, and the backup has {offered}."
  if await dialog.confirm(
    "Replace your own book?",
    detail,
    accept: "Replace",
    is_destructive: true,
  ) {
    shelf.replace_own(restored)
  }
}

pub view Backup() {
  <section class="panel">
    <h2>"Keep it safe"</h2>
    <p>
      "The book is kept in this browser and nowhere else, so clearing the browser's data erases it. "
      "Download a backup every month, and give a copy to someone else."
    </p>
    <div class="row">
      <button on.click={download()}><Icon name={icons.download}/>"Download a backup"</button>
      <uploads.FileButton
        accept=".json"
        multiple={false}
        on.files={for file in value { restore(file) }}
      >
        <Icon name={icons.upload}/>"Restore a backup"
      </uploads.FileButton>
    </div>
  </section>
}
