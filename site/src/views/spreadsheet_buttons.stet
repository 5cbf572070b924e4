import browser
import icons { Icon }
import uploads
import widgets/toasts
import ../rules/book { Refusal }
import ../rules/spreadsheet/layout { Row }
import ../rules/spreadsheet/merging
import ../rules/spreadsheet/reading
import ../rules/spreadsheet/writing
import ../shelf

fn download() {
  name = if shelf.is_example { "made-up-landings" } else { "landings" }
  Files.download(File([writing.write(shelf.current)], "{name}-{shelf.today()}.csv"))
}

fn refuse(advice: Str) {
  toasts.show("Nothing was added. {advice}", kind: :error, duration: 0s)
}

action bring_in(file: File) {
  queue if running

  text = await Files.read_text(file) else return refuse("Save the file as CSV in UTF-8.")
  if shelf.is_current_unreadable { return refuse(Refusal.unreadable.advice()) }
  rows = reading.parse(text, shelf.current, shelf.today()) catch mistake {
    return refuse(mistake.advice)
  }

  added = shelf.change(it => merging.add_new(edit it, rows)) catch refusal {
    return refuse(refusal.advice())
  }

  report(Files.name(file), rows, added)
}

fn report(name: Str, rows: [Row], added: Int) {
  skipped = rows.count(row => row != :blank) - added
  or_removed = if rows.any(row => merging.was_removed(row, shelf.current)) {
    " or has removed"
  } else {
    ""
  }

  counts = "Added {added.with_noun("landing", "landings")}, and skipped {skipped} that the book already had{or_removed}."
  which = match merging.differing(rows, shelf.current) {
    [] => return toasts.show(counts)
    [only] => "row {only} differs from the book's landing, which stays as it is"
    numbers => "these rows differ from the book's landings, which stay as they are: {numbers.map(it => "{it}").join(", ")}"
  }

  toasts.show("{counts} In “{name}”, {which}.", kind: :warning, duration: 0s)
}

pub view SpreadsheetButtons() {
  <div class="row">
    if not shelf.is_current_unreadable {
      <button on.click={download()}><Icon name={icons.download}/>"Download CSV"</button>
    }
    <uploads.FileButton accept=".csv" on.files={for file in value { bring_in(file) }}>
      <Icon name={icons.upload}/>"Add from CSV"
    </uploads.FileButton>
  </div>
}
