import browser
import icons { Icon }
import uploads
import widgets/toasts
import ../rules/spreadsheet
import ../shelf

fn download() {
  name = if shelf.is_example { "made-up-landings" } else { "landings" }
  Files.download(File([spreadsheet.write(shelf.current)], "{name}-{shelf.today()}.csv"))
}

fn refuse(advice: Str) {
  toasts.show("Nothing was added. {advice}", kind: :error, duration: 0s)
}

action bring_in(file: File) {
  queue if running

  text = await Files.read_text(file) else return refuse("Save the file as CSV in UTF-8.")
  offered = spreadsheet.parse(text, shelf.current, shelf.today()) catch mistake {
    return refuse(mistake.advice)
  }

  added = shelf.change(it => spreadsheet.add_new(edit it, offered)) catch refusal {
    return refuse(refusal.advice())
  }

  toasts.show(
    "Added {added.with_noun("landing", "landings")}, and skipped {offered.size - added} that the book already had."
  )
}

pub view SpreadsheetButtons() {
  <div class="row">
    <button on.click={download()}><Icon name={icons.download}/>"Download CSV"</button>
    <uploads.FileButton accept=".csv" on.files={for file in value { bring_in(file) }}>
      <Icon name={icons.upload}/>"Add from CSV"
    </uploads.FileButton>
  </div>
}
