// A row of bars whose figures are in tooltips. It's one stop for Tab, and the arrow keys go along
// it.
import widgets/list_keys

// Each of the `count` bars has a `data-tip`, and a `tabindex` of -1.
pub view BarRow(id: HtmlName, label: Str, count: Size, children: view(), ...div) {
  var current: Size? = none

  fn go(move: list_keys.Move) {
    // There may be fewer bars than at the last key.
    if @current is some(index) and index >= count { @current = none }
    @current = list_keys.item_after(move, @current, count, :stop, _ => true)
    if @current is some(index) { Window.focus_match("#{id} [data-tip]", index) }
  }

  <div
    id={id}
    role="group"
    aria-label="{label}. The arrow keys go along it."
    tabindex="0"
    on.keydown={
      go(list_keys.move_for(event.key, :row) else return)
      event.prevent_default()
    }
    ...
  >
    children()
  </div>
}
