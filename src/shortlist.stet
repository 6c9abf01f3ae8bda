// The recipes closest to the house style. Only these are ever recommended.
import ./criteria { Criteria, Distance }
import ./cuts { Cuts, is_before }
import ./recipe { Recipe }

pub type Places = Int where it >= 1

pub data Entry { recipe: Recipe, distance: Distance }

pub type Shortlist {
  pub readonly criteria: Criteria,
  pub readonly entries: List<Entry>,
  places: Places,
}
  // A recipe that hasn't settled or breaks a limit is never on the list.
  claim every entry in @entries { @criteria.is_met_by(entry.recipe) }

  // The closest comes first.
  claim every entry in @entries { entry.distance == @criteria.distance(entry.recipe) }
  claim every i in 1..@entries.size { @entries[i - 1].distance <= @entries[i].distance }

pub fn Shortlist.new(take criteria: Criteria, places: Places) -> Shortlist {
  Shortlist { criteria, entries: [], places }
}

spec fn Shortlist.has_one_within(self, distance: F64) -> Bool {
  @entries.size > 0 and @entries[0].distance <= distance
}

// Of recipes that are equally close, the one with the earlier cuts is ahead.
fn Entry.is_ahead_of(self, distance: Distance, cuts: Cuts) -> Bool {
  @distance < distance or (@distance == distance and is_before(@recipe.cuts, cuts))
}

pub fn Shortlist.offer(edit self, take recipe: Recipe) {
  // The leader is as close as any eligible recipe that has been offered, now or earlier.
  claim if @criteria.is_met_by(old recipe) { @has_one_within(@criteria.distance(old recipe)) }
  claim if (old @entries).first() is some(leader) { @has_one_within(leader.distance) }

  if @criteria.verdict(recipe) is not :eligible { return }
  distance = @criteria.distance(recipe)
  place = @entries.partition_point(entry => entry.is_ahead_of(distance, recipe.cuts))
  if place >= @places { return }
  @entries.insert(place, Entry { recipe, distance })
  @entries.truncate(@places)
}
