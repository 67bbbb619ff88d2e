// A moth's habits: it wakes, lands on a few spots in turn, and goes back to the best of them.
import math { tau }
import random { Rng }
import shading { Vec2, direction, smoothstep }
import ./bark { Bark, Spot, is_on_trunk }
import ./camouflage { Look }
import ./flight { Flight }
import ./search { Sample, Search }

pub const samples_per_search = 5
const sampling_seconds: F32 = 0.45

// A moth hurries once its search has taken this long, or a long way round could outlast the night.
const unhurried_seconds: F32 = 14.0

// What a moth is doing while it has no perch.
type Errand = fleeing(Vec2) | visiting(Spot) | sampling(seconds_left: F32) | returning(Spot) | held

// `home` is where it last rested.
pub type Moth {
  pub readonly id: Int,
  pub readonly search: Search,
  pub readonly body: Flight,
  pub readonly home: Spot,
  errand: Errand,
  seconds_searching: F32 = 0.0,
  pub readonly wakes_in: F32? = none,
}
  // Birds and taps go by the body, so that has to rest on the very perch that the search chose.
  claim if @search.perch is some(perch) {
    identical(@body.at, perch.spot.center()) and @home == perch.spot
  }
  claim if @is_held() { @search.perch is none }
  claim every method except [carry] {
    if @is_held() { old @is_held() }
  }
  claim if @search.perch is none {
    match @errand {
      :fleeing(_) | :held => @search.samples.is_empty()
      :visiting(_) => @search.samples.size < samples_per_search
      :sampling(_) => @search.samples.size <= samples_per_search
      :returning(spot) =>
        @search.samples.size == samples_per_search and @search.best()?.spot == spot
    }
  }
  // Whatever it does, it's still the same moth, and can only turn its wings.
  claim every method { is_same_moth(old self, self) }
  // It never samples a spot from a distance.
  claim every method {
    every index, sample in @search.samples {
      (old @search.samples).get(index) == sample or identical(@body.at, sample.spot.center())
    }
  }
  // It forgets all of its spots or none of them.
  claim every method {
    @search.samples.is_empty() or every index, sample in old @search.samples {
      @search.samples.get(index)?.spot == sample.spot
    }
  }

pub spec fn is_same_moth(a: Moth, b: Moth) -> Bool {
  a.id == b.id and a.wings().pattern == b.wings().pattern and a.wings().shade == b.wings().shade
}

// A moth in the air, whose first sample will be of `home`.
pub fn Moth.new(id: Int, wings: Look, at: Vec2, home: Spot) -> Moth {
  claim result.id == id and result.wings() == wings and result.search.samples.is_empty()

  body = Flight { at, quirk: shading.random(id) }
  Moth { id, search: Search(wings), body, home, errand: :visiting(home) }
}

// A moth that's put on the bark by hand has only that one spot to choose from.
pub fn Moth.placed(id: Int, wings: Look, bark: Bark, home: Spot) -> Moth {
  claim result.id == id and result.is_resting()
  claim result.search.samples == [Sample { spot: home, seen: bark.block_at(home) }]

  var moth = Moth(id, wings, home.center(), home)
  moth.land(bark, home)
  moth
}

// It takes no time, so that it can be seen during a pause.
fn Moth.land(edit self, bark: Bark, spot: Spot) {
  proved require @search.samples.is_empty()

  @take_off()
  (@body.at, @home) = (spot.center(), spot)
  @search.sample(bark, spot)
  @search.settle()
  @body.stand(@wings().grain, 1)
}

pub fn Moth.wings(self) -> Look { @search.wings }

pub fn Moth.is_resting(self) -> Bool { @search.perch is not none }

pub fn Moth.is_held(self) -> Bool { @errand == :held }

// The claims go by the perch that a moth chose, where the code goes by its body.
pub spec fn is_perched_within(moth: Moth, center: Vec2, radius: F32) -> Bool {
  moth.search.perch is some(perch)
    and (perch.spot.center() - center).length_squared() <= radius * radius
}

pub fn Moth.rests_within(self, center: Vec2, radius: F32) -> Bool {
  claim result == is_perched_within(self, center, radius)

  @is_resting() and (@body.at - center).length_squared() <= radius * radius
}

// A moth that's partway through a search begins it again at once, and one that's held gets away.
pub fn Moth.wake_after(edit self, seconds: F32) {
  claim if @is_resting() { identical(@wakes_in, some(seconds)) }
  claim not @is_held()

  if @is_resting() {
    @wakes_in = seconds
  } else if @is_held() or not @search.samples.is_empty() {
    @take_off()
  }
}

// Lifts it off its perch if it has one. It stays at the hand until that moves or lets go.
pub fn Moth.carry(edit self, hand: Vec2) {
  claim @is_held() and identical(@body.at, hand)

  @take_off()
  @errand = :held
  @body.dangle(hand)
}

// On the trunk, it rests on the spot under the hand, along the grain, with no countdown. Anywhere
// else, it's in the air there, with a whole search ahead of it.
pub spec fn was_let_go(moth: Moth, bark: Bark, hand: Vec2) -> Bool {
  spot = Spot.near(hand)
  not moth.is_held()
    and if 0 <= hand.x <= 1080 and 0 <= hand.y <= 1000 {
      moth.search.perch == Sample { spot, seen: bark.block_at(spot) }
        and moth.search.samples.size == 1
        and moth.wings().grain == bark.look_at(spot).grain
        and moth.wakes_in is none
    } else {
      not moth.is_resting() and moth.search.samples.is_empty() and identical(moth.body.at, hand)
    }
}

pub fn Moth.let_go(edit self, bark: Bark, hand: Vec2) {
  proved require @is_held()
  claim was_let_go(self, bark, hand)

  @carry(hand)
  if is_on_trunk(hand) { @land(bark, Spot.near(hand)) } else { @take_off() }
}

pub fn Moth.flee(edit self, danger: Vec2, edit rng: Rng) {
  claim not @is_resting() and @search.samples.is_empty()

  away = (@body.at - danger).normalize_or_zero() * F32(rng.between(90, 200))
  @take_off()
  @errand = :fleeing(scatter(@body.at + away, 80, edit rng))
}

fn Moth.take_off(edit self) {
  @search.take_off()
  (@errand, @seconds_searching, @wakes_in) = (:visiting(@home), 0, none)
}

pub fn Moth.step(edit self, bark: Bark, seconds: F32, edit rng: Rng) {
  // A flying moth forgets no spot, and all that it learns is of the bark as it looks now.
  claim if not old @is_resting() { @search.samples.size >= old @search.samples.size }
  claim every index, sample in @search.samples {
    (old @search.samples).get(index) == sample or sample.seen == bark.block_at(sample.spot)
  }

  claim if not old @is_resting() and @is_resting() { @search.samples.size == 5 }

  // It chooses its perch, and turns to the grain, by what's under it as it settles.
  claim if not old @is_resting() and @search.perch is some(perch) {
    perch.seen == bark.block_at(perch.spot) and @wings().grain == bark.look_at(perch.spot).grain
  }

  // A moth that's held stays just where the hand put it.
  claim if old @is_held() { @is_held() and identical(@body, old @body) }

  // A resting moth keeps its perch until it's woken, and then begins a new search.
  claim if old @is_resting() and @search != old @search {
    old @wakes_in is not none and @search.samples.is_empty()
  }

  claim if old @is_resting() and old @wakes_in is some(left) {
    if left <= seconds {
      not @is_resting()
    } else {
      @is_resting() and identical(@wakes_in, some(left - seconds))
    }
  }

  // From 18 seconds into a search, every flight goes at three times the pace.
  claim before Flight.approach(_, _, flown) {
    if 18 <= old @seconds_searching <= 1000 and 0 <= seconds <= 1 { flown == seconds * 3 }
  }

  if @is_resting() { return @rest(seconds, edit rng) }

  @seconds_searching += seconds
  flight_time = seconds * (1 + 2 * smoothstep(0, 4, @seconds_searching - unhurried_seconds))
  match @errand {
    :held => {}
    :fleeing(goal) => {
      _ = @body.approach(goal, flight_time)
      if (goal - @body.at).length() < 40 { @errand = @next_errand(edit rng) }
    }
    :visiting(spot) => if @body.approach(spot.center(), flight_time) {
      @search.sample(bark, spot)
      @errand = :sampling(sampling_seconds)
    }
    :sampling(left) => {
      @body.stand(bark.look_at(Spot.near(@body.at)).grain, seconds)
      @errand = if left > seconds { :sampling(left - seconds) } else { @next_errand(edit rng) }
    }
    :returning(spot) => if @body.approach(spot.center(), flight_time) {
      // Any of the block may have been painted since, so that the spot is no longer the best.
      @search.sample(bark, spot)
      if @search.best() is some(best) and best.spot != spot {
        @errand = :returning(best.spot)
      } else {
        @search.settle()
        @home = spot
      }
    }
  }
}

fn Moth.rest(edit self, seconds: F32, edit rng: Rng) {
  @body.stand(@search.wings.grain, seconds)
  left = @wakes_in else return
  @wakes_in = left - seconds
  if left <= seconds {
    @take_off()
    @errand = @next_errand(edit rng)
  }
}

// It tries three places at random, then one beside its old perch, and last one near the best so
// far.
fn Moth.next_errand(self, edit rng: Rng) -> Errand {
  best = @search.best()?.spot else @home
  match samples_per_search - @search.samples.size {
    0 => :returning(best)
    1 => :visiting(spot_around(best.center(), 50, edit rng))
    2 => :visiting(spot_around(@home.center(), 28, edit rng))
    else => :visiting(spot_around(@body.at, 330, edit rng))
  }
}

// A place that's off the trunk is mirrored back onto it, so that moths don't pile up on its edges.
fn spot_around(center: Vec2, reach: F32, edit rng: Rng) -> Spot {
  at = scatter(center, reach, edit rng)
  Spot.near(Spot.near(at).center() * 2 - at)
}

fn scatter(center: Vec2, reach: F32, edit rng: Rng) -> Vec2 {
  (turn, area) = rng.float32_pair()
  center + direction(turn * tau) * (area.sqrt() * reach)
}
