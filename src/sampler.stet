// Remembers the model's answers, and those that the caller brought, so that no place is computed
// twice. It also keeps the calls within their limit.

import ./geometry { Point }

// A Point as a Map's key.
type Place = (u64, u64)

// The model's value at a place. NaN and the infinities are values too.
pub data Sample { point: Point, value: F64 }

pub type Sampler { samples: Map<Place, Sample> = Map(), calls: Size = 0, pub readonly limit: Int? }
  claim if @calls > 0 and @limit is some(most) { @calls <= most }

pub fn Sampler.new(limit: Int? = none) -> Sampler { Sampler { limit } }

// How many times the model has been called.
pub fn Sampler.count(self) -> Size { @calls }

// Returns one sample for each place, in the order that they were added or computed.
pub fn Sampler.all(self) -> List<Sample> { @samples.values() }

// Lets a sample stand in for the model. Returns false if its place isn't finite, or already has
// another value.
pub fn Sampler.add(edit self, sample: Sample) -> Bool {
  if not sample.point.is_finite() { return false }
  first = @samples.get_or_insert(place_of(sample.point), sample).value
  first == sample.value or (first.is_nan() and sample.value.is_nan())
}

pub spec fn Sampler.is_spent(self) -> Bool { @limit is some(most) and @calls >= most }

// The limit has a call left, or this point needs none.
pub fn Sampler.can_answer(self, point: Point) -> Bool {
  @limit is not some(most) or @calls < most or @samples.has(place_of(point))
}

// Returns the points that would need a call, each place once.
pub fn Sampler.missing(self, points: [Point]) -> List<Point> {
  unknown = points.filter(point => not @samples.has(place_of(point)))
  Map.of(unknown, point => (place_of(point), point)).values()
}

// 0 and -0 are the same place.
pub spec fn is_same_place(a: Point, b: Point) -> Bool { a.x == b.x and a.y == b.y }

// The model hasn't been asked about this point, either for these samples or since.
pub spec fn Sampler.is_new(self, point: Point) -> Bool {
  not @samples.has(place_of(point))
    and every ask(earlier, _) returned _ { not is_same_place(earlier, point) }
}

// These samples are the earlier ones, and one more for each answer that the model has given since.
pub spec fn Sampler.follows(self, earlier: Sampler) -> Bool {
  @calls == earlier.calls + ask.calls.size
    and @limit == earlier.limit
    and (every ask(point, _) returned _ { @samples.has(place_of(point)) })
    and every place: Place {
      if earlier.samples.has(place) { identical(@samples.get(place), earlier.samples.get(place)) }
    }
}

// The model returned this value for this point.
pub spec fn was_answered(point: Point, value: F64) -> Bool {
  any ask(asked, _) returned answer { is_same_place(asked, point) and identical(answer, value) }
}

// One of the samples has this value for this point.
pub spec fn was_given(point: Point, value: F64, given: [Sample]) -> Bool {
  any sample in given {
    is_same_place(sample.point, point) and identical(sample.value, value)
  }
}

pub spec fn Sampler.has(self, point: Point, value: F64) -> Bool {
  @samples.get(place_of(point)) is some(kept) and identical(kept.value, value)
}

// Each value that's been kept since is an answer that the model gave for that place.
pub spec fn Sampler.has_only_answers_since(self, earlier: Sampler) -> Bool {
  every place, kept in @samples {
    earlier.samples.has(place) or any ask(asked, _) returned answer {
      place_of(asked) == place and identical(answer, kept.value)
    }
  }
}

// Each place is finite, and one that's given again has an equal value, or NaN again.
pub spec fn are_consistent(given: [Sample]) -> Bool {
  every i, later in given {
    later.point.is_finite() and every j in 0..i {
      if is_same_place(given[j].point, later.point) { agree(given[j].value, later.value) }
    }
  }
}

spec fn agree(a: F64, b: F64) -> Bool { a == b or (a.is_nan() and b.is_nan()) }

// Each of the given places is kept with a value that was given for it, and nothing else is.
pub spec fn Sampler.is_made_of(self, given: [Sample]) -> Bool {
  (every sample in given {
    @samples.get(place_of(sample.point)) is some(kept) and agree(kept.value, sample.value)
  })
    and every place, kept in @samples {
      any sample in given {
        place_of(sample.point) == place and identical(sample.value, kept.value)
      }
    }
}

// Returns the model's value at a point. All of the library's calls of the model go through here.
pub fn Sampler.value_at(edit self, point: Point, model: fn(Point) -> F64) -> F64 {
  require @can_answer(point)

  spec place = place_of(point)
  spec known = (old @samples).get(place)

  claim before ask(asked, _) { (old self).is_new(asked) }
  claim @follows(old self)
  claim ask.calls.size == if known is none { 1 } else { 0 }
  claim if known is some(sample) { identical(result, sample.value) }
  claim every ask(asked, _) returned answer {
    identical(asked, point) and identical(answer, result)
  }

  claim @has(point, result)
  claim every other: Place {
    other == place or identical(@samples.get(other), (old @samples).get(other))
  }

  key = place_of(point)
  if @samples.get(key) is some(sample) { return sample.value }
  value = ask(point, model)
  @samples[key] = Sample { point, value }
  @calls += 1
  value
}

// A claim can count this function's calls, but not those of a parameter.
fn ask(point: Point, model: fn(Point) -> F64) -> F64 {
  claim identical(result, model(point))

  model(point)
}

fn place_of(point: Point) -> Place { (key_of(point.x), key_of(point.y)) }

// 0 and -0 have different bits, but are the same place.
fn key_of(coordinate: F64) -> u64 {
  if coordinate == 0.0 { 0 } else { coordinate.bits() }
}

pub proof fn equal_points_are_one_place(a: Point, b: Point) {
  about is_same_place

  claim if is_same_place(a, b) { place_of(a) == place_of(b) }
  claim if a.is_finite() and place_of(a) == place_of(b) { is_same_place(a, b) }
}

// One `ask` is one call of the model, with that point, and returns that call's answer. Nothing runs
// this. It's a function and not a lemma because its model takes notes.
pub fn ask_is_one_call(point: Point, answer: F64) -> ProofOnly<Bool> {
  claim result

  var asked = List<Point>()
  value = ask(point, place => {
    asked.push(place)
    answer
  })

  proof_only(asked.size == 1 and identical(asked[0], point) and identical(value, answer))
}
