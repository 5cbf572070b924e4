// The book: the village's species, grounds and gear, and the landings that were measured.
import json { Json }
import time
import unicode
import ./lengths { Length }

pub table Zone | label: Str {
  near         | "Near the reserve"
  far          | "Farther away"
}

// The three things that a landing names.
pub table Kind | label: Str {
  species      | "Species"
  ground       | "Ground"
  gear         | "Gear"
}

// The limits catch a mistyped year, which would stretch the charts over centuries.
pub type Day = time.Date where 1980 <= it.year <= 2100

// The fish of one species that were measured from one boat's catch.
pub data Landing { day: Day, species: Text, ground: Text, gear: Text, lengths: List<Length> }
  where lengths.size > 0

// What a landing is known by, in every book that it reaches. Older landings have none.
pub type Mark = Text where it != "" and it.trim() == it

pub type Refusal =
  | blank_name
  | name_taken(Text)
  | not_listed(Kind, Text)
  | in_use(Text)
  | landing_gone
  | landing_changed
  | already_back
  | twin_added
  | book_changed
  | unreadable

pub type Book {
  pub village: Text = "",
  pub closed_on: Day? = none,
  pub readonly adult_lengths: Map<Text, Length> = Map(),
  pub readonly grounds: Map<Text, Zone> = Map(),
  pub readonly gears: Set<Text> = Set(),
  pub readonly landings: Map<Int, Landing> = Map(),
  next_id: Int = 1,
  // A mark leads to one id, so its landing can't be in the book twice. It stays when that's
  // removed.
  pub readonly marks: Map<Mark, Int> = Map(),
}
  // No landing drops out of the evidence because its species, ground or gear has gone.
  claim every _, landing in @landings {
    @adult_lengths.has(landing.species)
      and @grounds.has(landing.ground)
      and @gears.has(landing.gear)
  }
  claim every id, _ in @landings { id < @next_id }
  claim every _, id in @marks { id < @next_id }
  claim every method except [add_landing] { identical(@marks, old @marks) }

pub Zone is Json
pub Landing is Json
pub Book is Json

pub fn Book.new() -> Book { Book {} }

pub fn Refusal.advice(self) -> Text {
  match self {
    :blank_name => "Give it a name."
    :name_taken(name) => "“{name}” is already in the book."
    :not_listed(kind, name) => "The book has no {kind.name} called “{name}”. Add it in Set-up."
    :in_use(name) => "“{name}” has landings in the book, so it has to stay."
    :landing_gone => "That landing is no longer in the book."
    :landing_changed => "That landing has been changed meanwhile. Cancel, and open it again."
    :already_back => "That landing is already back in the book."
    :twin_added => "Another landing just like the removed one is now in the book."
    :book_changed => "The book has changed since that landing was removed."
    :unreadable => "The saved book can't be read. First restore a backup, or start afresh."
  }
}

pub fn Landing.name_of(self, kind: Kind) -> Str {
  match kind {
    :species => @species
    :ground => @ground
    :gear => @gear
  }
}

pub fn Book.names(self, kind: Kind) -> List<Text> {
  names = match kind {
    :species => @adult_lengths.keys()
    :ground => @grounds.keys()
    :gear => @gears.keys()
  }

  names.sorted_by(name => unicode.name_key(name))
}

pub fn Book.lists(self, kind: Kind, name: Str) -> Bool {
  match kind {
    :species => @adult_lengths.has(name)
    :ground => @grounds.has(name)
    :gear => @gears.has(name)
  }
}

// Returns a name as the book spells it, whatever capitals it was typed in.
pub fn Book.spelling(self, kind: Kind, typed: Str) -> Text? {
  // A backup that was edited by hand may list both "Net" and "net". One is never taken for the
  // other.
  claim if @lists(kind, typed) { result == typed }
  claim if result is some(name) {
    @lists(kind, name) and unicode.name_key(name) == unicode.name_key(typed)
  }

  if @lists(kind, typed) { return Text(typed) }
  wanted = unicode.name_key(typed)
  @names(kind).first_where(name => unicode.name_key(name) == wanted)
}

pub fn Book.is_set_up(self) -> Bool { Kind.all.all(kind => not @names(kind).is_empty()) }

pub fn Book.count_landings(self, kind: Kind, name: Str) -> Int {
  @landings.count((_, landing) => landing.name_of(kind) == name)
}

// The book lists a landing's species, ground and gear.
pub spec fn Book.can_take(self, landing: Landing) -> Bool {
  @adult_lengths.has(landing.species) and @grounds.has(landing.ground) and @gears.has(landing.gear)
}

// Two books differ in nothing but their landings.
pub spec fn Book.is_set_up_as(self, other: Book) -> Bool {
  @village == other.village
    and @closed_on == other.closed_on
    and identical(@adult_lengths, other.adult_lengths)
    and identical(@grounds, other.grounds)
    and identical(@gears, other.gears)
}

// The landing that has this mark, unless it has been removed.
pub fn Book.marked(self, mark: Mark) -> read Landing? { @landings.get(try @marks.get(mark)) }

pub fn by_id(marks: Map<Mark, Int>) -> Map<Int, Mark> {
  claim every id, mark in result { marks.get(mark) == id }
  claim every _, id in marks { result.has(id) }

  Map.of_pairs(marks.map((mark, id) => (id, mark)))
}

pub fn Book.mark_of(self, id: Int) -> Mark? { by_id(@marks).get(id) }

fn Book.holds(self, mark: Mark?) -> Bool { mark is some(it) and @marked(it) is not none }

pub fn Book.add_landing(edit self, landing: Landing, mark: Mark? = none) -> ignorable Int {
  claim succeeds == ((old self).can_take(landing) and not (old self).holds(mark))
  claim if fails { identical(self, old self) } else { @landings.get(result) == landing }
  claim every id, other in old @landings { @landings.get(id) == other }
  claim if succeeds {
    identical(@landings.values(), (old @landings).values() + [landing])
  }

  claim if succeeds {
    identical(
      @landings.entry_list(),
      (old @landings).entry_list() + [MapEntry { key: result, value: landing }],
    )
  }

  claim @is_set_up_as(old self)

  // It gets its own mark, and no other.
  claim if succeeds {
    every it: Mark {
      @marks.get(it) == if mark == it { result } else { (old @marks).get(it) }
    }
  }

  @check_names(landing)
  if @holds(mark) { fail Refusal.already_back }
  if mark is some(it) { @marks[it] = @next_id }
  @landings[@next_id] = landing
  @next_id += 1
  @next_id - 1
}

// A landing as it was shown to whoever is correcting it.
pub data Original { id: Int, mark: Mark?, landing: Landing }

pub fn Book.original(self, id: Int) -> Original? {
  Original { id, mark: @mark_of(id), landing: try @landings.get(id) }
}

pub fn Book.correct_landing(edit self, was: Original, landing: Landing) {
  // Nothing is overwritten that they haven't seen, not even a look-alike that has another mark.
  claim succeeds
    == ((old @landings).get(was.id) == was.landing
      and (old self).mark_of(was.id) == was.mark
      and (old self).can_take(landing))
  claim if fails { identical(self, old self) } else { @landings.get(was.id) == landing }
  claim every other: Int {
    other == was.id or @landings.get(other) == (old @landings).get(other)
  }

  claim @is_set_up_as(old self)

  now = @original(was.id) else fail Refusal.landing_gone
  if now != was { fail Refusal.landing_changed }
  @check_names(landing)
  @landings[was.id] = landing
}

// A landing that has been removed, and the book as it was just before.
pub type Removal { id: Int, pub readonly landing: Landing, pub readonly mark: Mark?, from: Book }
  claim @from.landings.get(@id) == @landing and @from.mark_of(@id) == @mark

pub fn Book.remove_landing(edit self, id: Int) -> Removal? {
  claim result?.landing == (old @landings).get(id) and not @landings.has(id)
  claim if result is some(removal) { removal.id == id and identical(removal.from, old self) }
  claim every other: Int {
    other == id or @landings.get(other) == (old @landings).get(other)
  }

  claim @is_set_up_as(old self)

  removal = Removal { id, landing: try @landings.get(id), mark: @mark_of(id), from: self }
  _ = @landings.swap_remove(id)
  removal
}

// Undoes a removal. Anything may have happened to the book meanwhile.
pub fn Book.put_back(edit self, removal: Removal) {
  spec landing = removal.landing
  claim if fails { identical(self, old self) } else { @landings.get(removal.id) == landing }
  claim every id, other in old @landings { @landings.get(id) == other }
  claim every id, _ in @landings { id == removal.id or (old @landings).has(id) }
  claim @is_set_up_as(old self)

  // It shares its gear with just the landings that it did before, and so for its other names.
  claim if succeeds {
    every id, was in removal.from.landings {
      if (old @landings).get(id) is some(now) {
        (now.gear == landing.gear) == (was.gear == landing.gear)
          and (now.species == landing.species) == (was.species == landing.species)
          and (now.ground == landing.ground) == (was.ground == landing.ground)
      }
    }
  }

  // It isn't doubled if a backup has brought it back, or if it has been added again.
  claim if succeeds {
    every id, other in old @landings {
      other != landing or (id != removal.id and id < removal.from.next_id)
    }
  }

  // It comes back with its mark, and never beside a landing that has that mark.
  claim if succeeds and removal.mark is some(mark) {
    (old self).marked(mark) is none and @marked(mark) == landing
  }

  if @holds(removal.mark) { fail Refusal.already_back }
  twins = @landings.filter(
    (id, other) => other == removal.landing and (id == removal.id or id >= removal.from.next_id)
  )
  marks = by_id(@marks)
  if twins.any((id, _) => not marks.has(id)) { fail Refusal.already_back }

  // One with a mark of its own may be another boat's, or this one typed again. Only a person knows.
  if not twins.is_empty() { fail Refusal.twin_added }
  is_same_book = @carries_on_from(removal.from) and marks.get(removal.id) == removal.mark
  if not is_same_book { fail Refusal.book_changed }
  @landings[removal.id] = removal.landing
}

// Whether the names and the numbers of an earlier book still mean what they did. Landings may have
// been added or removed since.
fn Book.carries_on_from(self, earlier: Book) -> Bool {
  @adult_lengths == earlier.adult_lengths
    and @grounds == earlier.grounds
    and @gears == earlier.gears
    and @next_id >= earlier.next_id
    and earlier.landings.all((id, was) => not @landings.has(id) or @landings[id] == was)
}

// This is only here for its claim: straight after a removal, Undo gives back every landing.
pub fn is_undone(start: Book, id: Int) -> ProofOnly<Bool> {
  claim succeeds and result

  var book = start
  if book.remove_landing(id) is some(removal) { book.put_back(removal) }
  proof_only(every other: Int { book.landings.get(other) == start.landings.get(other) })
}

fn Book.check_names(self, landing: Landing) {
  if not @adult_lengths.has(landing.species) { fail Refusal.not_listed(:species, landing.species) }
  if not @grounds.has(landing.ground) { fail Refusal.not_listed(:ground, landing.ground) }
  if not @gears.has(landing.gear) { fail Refusal.not_listed(:gear, landing.gear) }
}

// What the book knows about a name.
pub type Listing = species(adult_length: Length) | ground(Zone) | gear

pub table kind_of(listing: Listing) -> Kind {
  :species(_) => :species
  :ground(_)  => :ground
  :gear       => :gear
}

spec fn Book.listing_of(self, kind: Kind, name: Str) -> Listing? {
  match kind {
    :species => Listing.species(try @adult_lengths.get(name))
    :ground => Listing.ground(try @grounds.get(name))
    :gear => if @gears.has(name) { Listing.gear } else { none }
  }
}

// A landing, once the name `was` has become `name`.
spec fn Landing.renamed(self, listing: Listing, was: Str?, name: Str) -> Landing {
  Landing {
    ..self,
    species: if listing is :species(_) and was == @species { name } else { @species },
    ground: if listing is :ground(_) and was == @ground { name } else { @ground },
    gear: if listing is :gear and was == @gear { name } else { @gear },
  }
}

// Lists a species, a ground or a gear. If it takes the place of the one that `was` names, that
// one's landings follow it. It can't take another's name, since that would pool their catches.
pub fn Book.list(edit self, typed: Str, listing: Listing, was: Str? = none) {
  spec new_name = unicode.trim(typed)
  claim if fails { identical(self, old self) }
  claim succeeds
    == (not new_name.is_empty()
      and if (old self).spelling(kind_of(listing), new_name) is some(taken) { was == taken })

  // Every landing is kept, and nothing in it changes but that name.
  claim every id: Int { @landings.has(id) == (old @landings).has(id) }
  claim if succeeds {
    every id, landing in old @landings {
      @landings.get(id) == landing.renamed(listing, was, new_name)
    }
  }

  // Two gears are never pooled, and one is never split. Nor are two species, or two grounds.
  claim every id, one in old @landings {
    every other_id, other in old @landings {
      (@landings[id].gear == @landings[other_id].gear) == (one.gear == other.gear)
        and (@landings[id].species == @landings[other_id].species) == (one.species == other.species)
        and (@landings[id].ground == @landings[other_id].ground) == (one.ground == other.ground)
    }
  }

  // No other ground changes its zone, and no other species its adult length.
  claim if succeeds { @listing_of(kind_of(listing), new_name) == listing }
  claim every kind: Kind {
    every name: Text {
      if (old self).lists(kind, name) and (kind != kind_of(listing) or was != name) {
        @listing_of(kind, name) == (old self).listing_of(kind, name)
      }
    }
  }

  claim if succeeds and was is some(old_name) and old_name != new_name {
    not @lists(kind_of(listing), old_name)
  }

  claim @closed_on == old @closed_on

  (name, kind) = (unicode.trim(typed), kind_of(listing))
  if name.is_empty() { fail Refusal.blank_name }
  if @spelling(kind, name) is some(taken) and was != taken { fail Refusal.name_taken(taken) }

  match listing {
    :species(adult_length) => @adult_lengths[name] = adult_length
    :ground(zone) => @grounds[name] = zone
    :gear => @gears.add(name)
  }

  if was is some(old_name) and old_name != name {
    for _, edit landing in @landings {
      if landing.name_of(kind) == old_name { landing.rename(kind, name) }
    }

    @unlist(kind, old_name)
  }
}

fn Landing.rename(edit self, kind: Kind, name: Str) {
  match kind {
    :species => @species = name
    :ground => @ground = name
    :gear => @gear = name
  }
}

pub fn Book.unlist(edit self, kind: Kind, name: Str) {
  claim fails == any _, landing in old @landings { landing.name_of(kind) == name }
  claim if fails { identical(self, old self) } else { not @lists(kind, name) }
  claim identical(@landings, old @landings) and @closed_on == old @closed_on
  claim every other_kind: Kind {
    every other: Text {
      if other_kind != kind or other != name {
        @listing_of(other_kind, other) == (old self).listing_of(other_kind, other)
      }
    }
  }

  if @landings.any((_, landing) => landing.name_of(kind) == name) { fail Refusal.in_use(name) }

  match kind {
    :species => _ = @adult_lengths.swap_remove(name)
    :ground => _ = @grounds.swap_remove(name)
    :gear => @gears.swap_remove(name)
  }
}
