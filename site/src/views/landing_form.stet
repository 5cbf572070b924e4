// The dialog in which a landing is added or corrected.
import drafts
import editing { Draft }
import icons { Icon }
import page
import widgets/dialog
import widgets/toasts
import ../draft_names
import ../navigation
import ../rules/book { Kind, Landing, Mark, Original, Refusal, Removal }
import ../rules/entry { Entry, Origin }
import ../rules/lengths { Length }
import ../rules/shares
import ../shelf
import ./measuring_board { MeasuringBoard }
import ./sample_picker
import ./words { cm }

// A new landing has no `original`. The draft's name is fixed as the form opens, since another tab
// may replace the book while it's open.
data Request { original: Original? = none, start: Entry, draft_name: Text }

var request: Request? = none

pub live is_open = @request is not none

pub fn correct(id: Int) {
  original = shelf.current.original(id) else return
  @request = Request {
    original,
    start: entry.of(original.landing),
    draft_name: draft_names.for_correction(original),
  }
}

fn open_new(start: Entry) {
  @request = Request { start, draft_name: draft_names.for_new_landing() }
}

// Starts a new landing with the removed one's day, lengths and mark.
pub fn enter_again(removal: Removal) {
  origin: Origin = if removal.mark is some(mark) { :marked(mark) } else { :unmarked }
  open_new(Entry { ..entry.of(removal.landing), species: "", ground: "", gear: "", origin })
}

// A new mark is random, since several phones may have started from one backup.
fn mark_for(origin: Origin) -> Mark? {
  match origin {
    :new => Mark(page.uuid())
    :unmarked => none
    :marked(mark) => mark
  }
}

fn begin() {
  if shelf.is_current_unreadable {
    return toasts.show(Refusal.unreadable.advice(), kind: :error)
  }

  if not shelf.current.is_set_up() {
    navigation.turn_to(:set_up)
    return toasts.show("First list a species, a fishing ground and a gear.")
  }

  (species, ground, gear) = (only_name(:species), only_name(:ground), only_name(:gear))
  open_new(Entry { day: shelf.today(), species, ground, gear, lengths: "" })
}

// Where there's a choice, nothing is filled in, since a default would file catches under the wrong
// gear or ground whenever someone overlooked it.
fn only_name(kind: Kind) -> Text {
  if shelf.current.names(kind) is [only] { only } else { "" }
}

pub view AddLandingButton() {
  <button class="add-landing" on.click={begin()}><Icon name={icons.plus}/>"Add a landing"</button>
}

pub view LandingDialog() {
  if @request is some(open) {
    <LandingForm original={open.original} start={open.start} draft_name={open.draft_name}/>
  }
}

view LandingForm(original: Original?, start: Entry, draft_name: Str) {
  var draft = Draft<Entry>.blank().preset((edit it) => it.set(start))
  var problem: Text? = none
  var least_height = 0.0
  live typed = Entry {
    day: @draft.day.value(),
    species: @draft.species.text(),
    ground: @draft.ground.text(),
    gear: @draft.gear.text(),
    lengths: @draft.lengths.text(),
    origin: @draft.origin.value() else panic("no field edits it"),
  }

  fn save() -> Bool {
    landing = @typed.to_landing(shelf.today()) catch mistake { return refuse(mistake.advice) }
    (target, mark) = (copy original, mark_for(@typed.origin))
    shelf.change(it => {
      if target is some(known) {
        it.correct_landing(known, landing)
      } else {
        _ = it.add_landing(landing, mark: mark)
      }
    }) catch refusal {
      return refuse(refusal.advice())
    }

    toasts.show("The landing is in the book, with {landing.lengths.size} fish.", kind: :success)
    sample_picker.look_at(landing.species, landing.gear)
    true
  }

  fn refuse(advice: Str) -> Bool {
    @problem = advice
    false
  }

  // A tap may shorten a note. If the form were scrolled to its end and got shorter too, it would
  // scroll back, and take the board with it.
  fn keep_height() {
    if page.rect(".landing-dialog form") is some(form) { @least_height = form.height }
  }

  fn may_throw_away() -> Bool {
    // A removed landing that's being entered again has lengths to lose from the start.
    is_untouched = @typed == start and (original is not none or start.lengths.is_empty())
    is_untouched
      or await dialog.confirm(
        "Throw away what you've entered?",
        accept: "Throw away",
        decline: "Keep going",
        is_destructive: true,
      )
  }

  title = if original is none { "A new landing" } else { "Correct a landing" }

  // Escape presses Cancel, since only a handler inside the form can erase its draft.
  <dialog.AlertDialog
    class="landing-dialog"
    aria-label={title}
    on.close={Window.click_match("#cancel-landing", 0)}
  >
    <form
      edits={edit @draft}
      key={draft_name}
      style.min-height="{@least_height}px"
      on.submit={
        if save() {
          form.reset()
          @request = none
        }
      }
      on.input={@problem = none}
    >
      <h2>{title}</h2>
      if shelf.is_example {
        <p class="example-notice">"This is the made-up village, so the landing won't be kept."</p>
      }
      <div class="fields">
        <label>"Day" <input type="date" value={edit @draft.day}/></label>
        <NameChoice kind={:species} name={edit @draft.species}/>
        <NameChoice kind={:ground} name={edit @draft.ground}/>
        <NameChoice kind={:gear} name={edit @draft.gear}/>
      </div>
      <LengthsField
        text={edit @draft.lengths}
        adult_length={shelf.current.adult_lengths.get(@typed.species)}
        on.tap={keep_height()}
      />
      if @problem is some(advice) { <p class="alert danger" role="alert">{advice}</p> }
      <drafts.Autosave name={draft_name}/>
      <footer>
        <button
          id="cancel-landing"
          type="button"
          on.click={
            if await may_throw_away() {
              form.reset()
              @request = none
            }
          }
        >
          "Cancel"
        </button>
        <button class="primary">"Save landing"</button>
      </footer>
    </form>
  </dialog.AlertDialog>
}

view NameChoice(kind: Kind, edit name: Draft<Text>) {
  <label>
    {kind.label}
    <select value={edit @name}>
      <option value="">"Choose…"</option>
      for choice in shelf.current.names(kind) { <option value={choice}>{choice}</option> }
    </select>
  </label>
}

// The board comes first, since all that follows it changes size as fish are added.
view LengthsField(edit text: Draft<Text>, adult_length: Length?, on.tap) {
  live measured: List<Length> = lengths.parse_list(@text.text()) catch _ { [] }

  if adult_length is some(adult) {
    <MeasuringBoard
      adult_length={adult}
      measured={@measured}
      on.measure={
        on.tap()
        @text.set("{@text.text().trim()} {value}".trim())
      }
    />
  }
  <label>
    "Lengths in cm" <textarea rows="2" placeholder="24 31.5 18" value={edit @text}></textarea>
  </label>
  if adult_length is some(adult) {
    <p class="note" role="status">
      if @measured.is_empty() {
        "Type the lengths, or tap the board for each fish. Take them as they come, and don't pick out the big ones."
      } else {
        "{@measured.size} fish, {shares.count_adults(@measured, adult)} of them adult."
      }
      if entry.surprising(@measured, adult) is some(giant) {
        <strong class="warning">" Was one really {cm(giant)}?"</strong>
      }
    </p>
  }
}
