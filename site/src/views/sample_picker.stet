// The species and gear that are being looked at. There's deliberately no choice of "all gear".
import ../rules/samples { Sample }
import ../shelf
import ./notices { NoLandingsYet }

var wanted: (Text, Text) = ("", "")

pub live all = samples.all_in(shelf.current)

// What was chosen may have been renamed or removed since, or belong to the other book.
live chosen = @all.first_where(it => (it.species, it.gear) == @wanted)
  else @all.first_where(it => it.species == @wanted.0)
  else @all.first()

pub fn look_at(species: Str, gear: Str) { @wanted = (species, gear) }

pub view WithSample(body: view(Sample)) {
  if @chosen is some(sample) {
    <Picker sample={sample}/>
    body(sample)
  } else {
    <NoLandingsYet/>
  }
}

view Picker(sample: Sample) {
  <div class="picker">
    <label>
      "Species to look at"
      <select value={sample.species} on.change={look_at(value, sample.gear)}>
        for species in Set.of(@all.map(it => it.species)).keys() {
          <option value={species}>{species}</option>
        }
      </select>
    </label>
    <label>
      "Caught with"
      <select value={sample.gear} on.change={look_at(sample.species, value)}>
        for gear in @all.filter(it => it.species == sample.species).map(it => it.gear) {
          <option value={gear}>{gear}</option>
        }
      </select>
    </label>
    <p>
      fish = samples.count_fish(sample.landings).with_commas()
      <strong>"{fish} fish from {sample.landings.size.with_noun("landing", "landings")}"</strong>
      <small>"Each gear catches its own sizes, so it's looked at by itself."</small>
    </p>
  </div>
}
