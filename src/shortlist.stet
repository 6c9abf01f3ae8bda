// The recipes closest to the house style. Only these are ever recommended.
import ./criteria { Criteria, Distance }
import ./cuts { Cuts, is_before }
import ./recipe { Recipe }

pub type Places = Int where it >= 1

pub data Entry { recipe: Recipe, distance: Distance }

pub type Shortlist {
  pub readonly criteria: Criteria,
  pub readonly entries: List<Entry>,
  pub readonly places: Places,
}
  claim @entries.size <= @places

  // A recipe that hasn't settled or breaks a limit is never on the list.
  claim every entry in @entries { @criteria.is_met_by(entry.recipe) }

  // The closest comes first, and of equally close ones, the one with the earlier cuts.
  claim every entry in @entries { entry.distance == @criteria.distance(entry.recipe) }
  claim every j in 0..@entries.size {
    every i in 0..j { @entries[i].is_no_worse_than(@entries[j]) }
  }

pub fn Shortlist.new(take criteria: Criteria, places: Places) -> Shortlist {
  Shortlist { criteria, entries: [], places }
}

pub spec fn Shortlist.is_for(self, criteria: Criteria, places: Int) -> Bool {
  identical(@criteria, criteria) and @places == places
}

pub spec fn Entry.is_measured_by(self, criteria: Criteria) -> Bool {
  identical(F64(@distance), criteria.distance_of(@recipe))
}

spec fn Entry.is_no_worse_than(self, other: Entry) -> Bool {
  @distance < other.distance
    or (@distance == other.distance and not is_before(other.recipe.cuts, @recipe.cuts))
}

pub spec fn Shortlist.lists(self, entry: Entry) -> Bool {
  any listed in @entries { identical(listed, entry) }
}

pub spec fn Shortlist.times_listed(self, cuts: Cuts) -> Int {
  @entries.count(entry => entry.recipe.cuts == cuts)
}

// At least this many on the list are as good as the entry.
spec fn Shortlist.matches(self, entry: Entry, count: Int) -> Bool {
  count <= 0 or (count <= @entries.size and @entries[count - 1].is_no_worse_than(entry))
}

// The entry is on the list, or else every place is taken by one that's as good.
pub spec fn Shortlist.accounts_for(self, entry: Entry) -> Bool {
  @lists(entry) or @matches(entry, @places)
}

// Returns a distance beyond which there's no room on the list.
pub fn Shortlist.bar(self) -> F64 {
  claim not result.is_nan()
  claim every entry: Entry {
    if entry.distance > result { @accounts_for(entry) }
  }

  if @entries.size < @places { F64.infinity() } else { @entries[@places - 1].distance }
}

// Of recipes that are equally close, the one with the earlier cuts is ahead.
fn Entry.is_ahead_of(self, distance: Distance, cuts: Cuts) -> Bool {
  @distance < distance or (@distance == distance and is_before(@recipe.cuts, cuts))
}

pub fn Shortlist.offer(edit self, take recipe: Recipe) {
  claim @is_for(old @criteria, old @places)

  // An eligible recipe is only left off, now or later, if there's no room for it.
  claim if @criteria.is_met_by(old recipe) {
    @accounts_for(Entry { recipe: old recipe, distance: @criteria.distance(old recipe) })
  }

  claim every entry: Entry {
    if (old self).accounts_for(entry) { @accounts_for(entry) }
  }

  // Nothing else gets on the list.
  claim every entry in @entries {
    (old self).lists(entry) or identical(entry.recipe, old recipe)
  }

  claim every cuts: Cuts {
    @times_listed(cuts) <= (old self).times_listed(cuts) + Int((old recipe).cuts == cuts)
  }

  if @criteria.verdict(recipe) is not :eligible { return }
  distance = @criteria.distance(recipe)
  @insert(Entry { recipe, distance })
}

// Makes this the shortlist of all that either was offered.
pub fn Shortlist.merge(edit self, take other: Shortlist) {
  proved require other.is_for(@criteria, @places)
  claim @is_for(old @criteria, old @places)
  claim every entry: Entry {
    if (old self).accounts_for(entry) or other.accounts_for(entry) { @accounts_for(entry) }
  }

  claim every entry in @entries { (old self).lists(entry) or other.lists(entry) }
  claim every cuts: Cuts {
    @times_listed(cuts) <= (old self).times_listed(cuts) + other.times_listed(cuts)
  }

  @entries.append(take other.entries)
  @entries.sort_with((a, b) => a.is_ahead_of(b.distance, b.recipe.cuts))
  prove every entry: Entry {
    if (old self).matches(entry, @places) or (old other).matches(entry, @places) {
      @places <= @entries.size and @entries[@places - 1].is_no_worse_than(entry)
    }
  } by {
    the_best_come_first(old @entries, entry, @places)
    the_best_come_first((old other).entries, entry, @places)
    the_best_come_first(@entries, entry, @places)
  }

  @entries.truncate(@places)
}

// If enough in a sorted list are as good as the entry, then they fill the first places.
proof fn the_best_come_first(sorted: [Entry], entry: Entry, places: Places) {
  require every j in 0..sorted.size {
    every i in 0..j { sorted[i].is_no_worse_than(sorted[j]) }
  }

  claim (sorted.count(each => each.is_no_worse_than(entry)) >= places)
    == (places <= sorted.size and sorted[places - 1].is_no_worse_than(entry))

  if places > 1 and sorted.size > 0 { the_best_come_first(sorted[1..], entry, places - 1) }
}

fn Shortlist.insert(edit self, take new: Entry) {
  proved require @criteria.is_met_by(new.recipe) and new.distance == @criteria.distance(new.recipe)
  claim @is_for(old @criteria, old @places)
  claim @accounts_for(old new)
  claim every entry: Entry {
    if (old self).accounts_for(entry) { @accounts_for(entry) }
  }

  claim every entry in @entries { (old self).lists(entry) or identical(entry, old new) }
  claim every cuts: Cuts {
    @times_listed(cuts) <= (old self).times_listed(cuts) + Int((old new).recipe.cuts == cuts)
  }

  place = @entries.partition_point(entry => entry.is_ahead_of(new.distance, new.recipe.cuts))
  if place >= @places { return }
  @entries.insert(place, new)
  @entries.truncate(@places)
}
