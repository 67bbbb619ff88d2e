// All the moths, and the count of what has become of them. Other modules can only change a Colony
// through these methods, so no moth can appear or vanish uncounted.
import random { Rng }
import shading { Vec2 }
import ./bark { Bark }
import ./camouflage { Pattern }
import ./moth { Moth, is_perched_within, is_same_moth, was_let_go }

// Moths wake over this many seconds, and not all at once.
const waking_seconds: F32 = 5.0

pub data Tally { resting: Int = 0, flying: Int = 0, eaten: Int = 0, released: Int = 0 }

// `eaten` has a count for each Pattern. `held` is the number of the moth that a child is carrying.
pub type Colony {
  pub readonly moths: List<Moth> = [],
  pub readonly released: Size = 0,
  pub readonly eaten: List<Size>,
  pub readonly held: Int? = none,
} where eaten.size == Pattern.all.size
  claim @moths.size + @eaten.sum() == @released
  // No two moths ever share a number, so a bird that pounces on one can't get another.
  claim every moth in @moths { moth.id < @released }
  claim every later in 0..@moths.size {
    every earlier in 0..later { @moths[earlier].id < @moths[later].id }
  }
  // The moth that she holds is alive, and she holds no other.
  claim every moth in @moths { moth.is_held() == (@held == moth.id) }
  claim if @held is some(id) {
    any moth in @moths { moth.id == id }
  }
  // It stays in her hand until she lets go or dusk falls, so no bird can eat it.
  claim every method except [pick_up, let_go, wake] { @held == old @held }
  // Only releasing and eating change which moths there are, or the counts.
  claim every method except [release, eat] { has_same_moths(old self, self) }
  claim every method except [release] { has_same_releases(old self, self) }

// All the moths of one pattern: resting, flying or eaten.
pub spec fn released_of(colony: Colony, pattern: Pattern) -> Int {
  colony.moths.count(moth => moth.wings().pattern == pattern) + colony.eaten[Int(pattern)]
}

pub spec fn has_same_releases(a: Colony, b: Colony) -> Bool {
  every pattern: Pattern { released_of(a, pattern) == released_of(b, pattern) }
}

pub spec fn has_same_moths(a: Colony, b: Colony) -> Bool {
  a.released == b.released
    and a.eaten == b.eaten
    and a.moths.size == b.moths.size
    and every index, moth in a.moths { is_same_moth(moth, b.moths[index]) }
}

pub fn Colony.new() -> Colony { Colony { eaten: List.filled(Pattern.all.size, 0) } }

pub fn Colony.tally(self) -> Tally {
  claim result.resting + result.flying + result.eaten == result.released
  claim result.released == @released and result.eaten == @eaten.sum()
  claim result.flying == @moths.count(moth => moth.search.perch is none)

  Tally {
    resting: @moths.count(moth => moth.is_resting()),
    flying: @moths.count(moth => not moth.is_resting()),
    eaten: @eaten.sum(),
    released: @released,
  }
}

// How many moths of each Pattern are alive.
pub fn Colony.census(self) -> List<Int> {
  Pattern.all.map(pattern => @moths.count(moth => moth.wings().pattern == pattern))
}

// Moths are numbered in the order of their release.
pub fn Colony.next_id(self) -> Int { @released }

pub fn Colony.release(edit self, take moth: Moth) {
  proved require moth.id == @next_id() and not moth.is_held()
  claim @released == old @released + 1 and @eaten == old @eaten
  claim identical(@moths, old @moths + [moth])

  @moths.push(moth)
  @released += 1
}

pub fn Colony.find(self, id: Int) -> read Moth? { @moths.first_where(moth => moth.id == id) }

// The positions in `moths` of those that are resting around a place.
pub fn Colony.resting_near(self, center: Vec2, radius: F32) -> List<Int> {
  claim result
    == range_list(0, @moths.size).filter(index => is_perched_within(@moths[index], center, radius))

  var found = List<Int>()
  for index, moth in @moths {
    if moth.rests_within(center, radius) { found.push(index) }
  }

  found
}

pub spec fn counts_one_more_eaten(was: Colony, now: Colony, prey: Pattern) -> Bool {
  every pattern: Pattern {
    now.eaten[Int(pattern)] == was.eaten[Int(pattern)] + Int(pattern == prey)
  }
}

// Returns false if the moth has flown, or another bird has had it.
pub fn Colony.eat(edit self, id: Int) -> Bool {
  claim result == (old @moths).any(moth => moth.id == id and moth.is_resting())
  claim @moths.size == old @moths.size - (if result { 1 } else { 0 })
  claim @released == old @released
  claim if not result { identical(self, old self) }

  // The moth that's named is the one that goes, and it's counted under its own pattern.
  claim every place, prey in old @moths {
    if result and prey.id == id {
      identical(@moths, (old @moths)[..place] + (old @moths)[place + 1..])
        and counts_one_more_eaten(old self, self, prey.wings().pattern)
    }
  }

  index = @moths.find_where(moth => moth.id == id and moth.is_resting()) else return false
  @eaten[Int(@moths[index].wings().pattern)] += 1
  _ = @moths.remove(index)
  true
}

// Each moth that was resting in reach is in the air, and no other has changed at all.
pub spec fn only_those_flew(was: Colony, now: Colony, center: Vec2, radius: F32) -> Bool {
  has_same_moths(was, now) and every index, moth in was.moths {
    if is_perched_within(moth, center, radius) {
      now.moths[index].search.perch is none
    } else {
      identical(now.moths[index], moth)
    }
  }
}

// Puts up the resting moths around a place, and returns how many there were.
pub fn Colony.startle(edit self, center: Vec2, radius: F32, edit rng: Rng) -> Int {
  claim result == (old @moths).count(moth => is_perched_within(moth, center, radius))
  claim only_those_flew(old self, self, center, radius)
  claim @moths.count(moth => moth.search.perch is none)
    == (old @moths).count(moth => moth.search.perch is none) + result
  claim if result == 0 { identical(self, old self) and identical(rng, old rng) }

  var startled = 0
  for edit moth in @moths {
    if moth.rests_within(center, radius) {
      moth.flee(center, edit rng)
      startled += 1
    }
  }

  startled
}

// Every moth has its pattern and its shade, and any but this one hasn't changed at all.
pub spec fn no_other_changed(was: Colony, now: Colony, id: Int?) -> Bool {
  has_same_moths(was, now)
    and every index, moth in was.moths { id == moth.id or identical(now.moths[index], moth) }
}

spec fn is_nearest(colony: Colony, moth: Moth, hand: Vec2, reach: F32) -> Bool {
  is_perched_within(moth, hand, reach) and every other in colony.moths {
    if is_perched_within(other, hand, reach) {
      (moth.body.at - hand).length_squared() <= (other.body.at - hand).length_squared()
    }
  }
}

// She now holds the nearest moth that was resting in reach, and no other has changed.
pub spec fn was_picked_up(was: Colony, now: Colony, hand: Vec2, reach: F32) -> Bool {
  no_other_changed(was, now, now.held)
    and any moth in was.moths { now.held == moth.id and is_nearest(was, moth, hand, reach) }
}

// Returns the moth's number. She can hold only one at a time.
pub fn Colony.pick_up(edit self, hand: Vec2, reach: F32) -> Int? {
  claim (result is not none)
    == (old @held is none and (old @moths).any(moth => is_perched_within(moth, hand, reach)))
  claim if result is none {
    identical(self, old self)
  } else {
    result == @held and was_picked_up(old self, self, hand, reach)
  }

  if @held is not none { return none }

  in_reach = @resting_near(hand, reach)
  nearest = try in_reach.min_by(index => (@moths[index].body.at - hand).length_squared())
  prove is_nearest(self, @moths[nearest], hand, reach)
  @moths[nearest].carry(hand)
  @held = @moths[nearest].id
  @held
}

pub fn Colony.carry(edit self, hand: Vec2) {
  claim no_other_changed(old self, self, @held)
  claim every moth in @moths {
    if @held == moth.id { identical(moth.body.at, hand) }
  }

  index = @moths.find_where(moth => moth.is_held()) else return
  @moths[index].carry(hand)
}

pub fn Colony.let_go(edit self, bark: Bark, hand: Vec2) {
  claim @held is none and no_other_changed(old self, self, old @held)
  claim every moth in @moths {
    if old @held == moth.id { was_let_go(moth, bark, hand) }
  }

  index = @moths.find_where(moth => moth.is_held()) else return
  @moths[index].let_go(bark, hand)
  @held = none
}

// Every moth has a whole search ahead of it afterward, whatever it was doing.
pub fn Colony.wake(edit self, edit rng: Rng) {
  claim @held is none
  claim every moth in @moths { moth.is_resting() or moth.search.samples.is_empty() }
  claim every moth in @moths {
    if moth.is_resting() { moth.wakes_in is some(left) and left <= 5 }
  }

  for edit moth in @moths {
    seconds = F32(rng.float()) * waking_seconds
    prove seconds <= waking_seconds  // Without this, the search for a proof is slow and unsteady.
    moth.wake_after(seconds)
  }

  @held = none
}

pub fn Colony.step(edit self, bark: Bark, seconds: F32, edit rng: Rng) {
  claim Moth.step.calls.size == old @moths.size
  claim before Moth.step(_, wall, passed, _) {
    identical(wall, bark) and identical(passed, seconds)
  }

  for edit moth in @moths { moth.step(bark, seconds, edit rng) }
}
