// A measuring tape folded into rows of ten, for wet fingers that would rather not type.
import ../rules/lengths { Length }

pub view MeasuringBoard(adult_length: Length, measured: [Length], on.measure: Int) {
  // It runs to twice the adult length, which few fish pass.
  end = min(500, (2 * adult_length).ceil_div(100) * 10)

  <div class="board" role="group" aria-label="Measuring board">
    for centimetres in 1..=end {
      fish = measured.count(length => length / 10 == centimetres)

      // The keyboard skips these, since typing a length is quicker.
      <button
        type="button"
        class="plain"
        tabindex="-1"
        aria-label="Add a fish of {centimetres} cm"
        on.click={on.measure(centimetres)}
      >
        "{centimetres}"
        if fish > 0 { <b>"{fish}"</b> }
      </button>
    }
  </div>
}
