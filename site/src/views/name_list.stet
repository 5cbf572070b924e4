// The book's species, grounds or gear, and the dialog that adds or changes one.
import icons { Icon }
import widgets/dialog
import widgets/toasts
import ../rules/book { Kind, Listing, Zone }
import ../rules/lengths
import ../shelf
import ./words { cm }

table heading(kind: Kind) -> (Str, Str) {
  :species => ("Species", "Two or three common ones are enough.")
  :ground  => ("Fishing grounds", "List some beside the reserve, and some well away from it.")
  :gear    => ("Gear", "List each mesh or hook size as a gear of its own.")
}

fn detail(kind: Kind, name: Str) -> Text? {
  match kind {
    :species => "Adult from {cm(try shelf.current.adult_lengths.get(name))}"
    :ground => Text((try shelf.current.grounds.get(name)).label)
    :gear => none
  }
}

fn remove(kind: Kind, name: Str) {
  shelf.change(it => it.unlist(kind, name)) catch refusal {
    toasts.show(refusal.advice(), kind: :warning)
  }
}

type Editing = closed | adding | changing(Text)

pub view NameList(kind: Kind) {
  var editing = Editing.closed

  <section class="panel names-{kind.name}">
    (title, hint) = heading(kind)
    <hgroup><h2>{title}</h2><p>{hint}</p></hgroup>
    <ul class="list" tabindex="-1">
      for name in shelf.current.names(kind) {
        <li>
          <div>
            <strong>{name}</strong>
            <small>
              if detail(kind, name) is some(text) { "{text} · " }
              {shelf.current.count_landings(kind, name).with_noun("landing", "landings")}
            </small>
          </div>
          <button
            class="ghost icon"
            aria-label="Change {name}"
            on.click={@editing = :changing(name)}
          >
            <Icon name={icons.pencil}/>
          </button>
          <button class="ghost icon" aria-label="Remove {name}" on.click={remove(kind, name)}>
            <Icon name={icons.trash}/>
          </button>
        </li>
      }
    </ul>
    <p>
      <button on.click={@editing = :adding}><Icon name={icons.plus}/>"Add a {kind.name}"</button>
    </p>
    match @editing {
      :closed => {}
      :adding => <NameDialog kind={kind} was={none} on.close={@editing = :closed}/>
      :changing(name) => <NameDialog kind={kind} was={name} on.close={@editing = :closed}/>
    }
  </section>
}

view NameDialog(kind: Kind, was: Str?, on.close) {
  var name: Text = was else ""
  var adult_length: Text =
    shelf.current.adult_lengths.get(@name).map(it => lengths.in_cm(it)) else ""
  var zone: Zone? = shelf.current.grounds.get(@name)
  var problem: Text? = none

  fn save() {
    listing: Listing = match kind {
      :species => :species(
        lengths.parse(@adult_length)
          else return refuse("Give the adult length in centimetres, from 1 to 500.")
      )
      :ground => :ground(@zone else return refuse("Say where the ground is."))
      :gear => :gear
    }

    (typed, former) = (copy @name, was.map(it => Text(it)))
    shelf.change(it => it.list(typed, listing, was: former)) catch refusal {
      return refuse(refusal.advice())
    }

    on.close()
  }

  fn refuse(advice: Str) { @problem = advice }

  title = if was is some(old_name) { "Changing {old_name}" } else { "A new {kind.name}" }

  <dialog.Dialog aria-label={title} on.close={on.close()}>
    <form on.submit={save()}>
      <h2>{title}</h2>
      <label>"Name" <input autofocus value={edit @name}/></label>
      if kind == :species {
        <label>"Adult from (cm)" <input inputmode="decimal" value={edit @adult_length}/></label>
        <p class="note">
          "That's the length at which half of them can breed. A fisheries officer or a fish guide will know it."
        </p>
      }
      if kind == :ground {
        <label>
          "Where it is"
          <select value={edit @zone}>
            <option value="">"Choose…"</option>
            for choice in Zone.all { <option value={choice.name}>{choice.label}</option> }
          </select>
        </label>
      }
      if @problem is some(advice) { <p class="alert danger" role="alert">{advice}</p> }
      <footer>
        <button type="button" on.click={on.close()}>"Cancel"</button>
        <button class="primary">"Save"</button>
      </footer>
    </form>
  </dialog.Dialog>
}
