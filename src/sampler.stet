// Remembers the model's answers, so that it's asked about each place only once.

import ./geometry { Point }

// A Point as a Map's key.
type Place = (u64, u64)

pub type Sampler { values: Map<Place, F64> = Map() }

pub fn Sampler.new() -> Sampler { Sampler {} }

// How many times the model has been called.
pub fn Sampler.count(self) -> Size { @values.size }

// Returns the model's value at a point. All of the library's calls of the model go through here.
pub fn Sampler.value_at(edit self, point: Point, model: fn(Point) -> F64) -> F64 {
  spec place = place_of(point)
  spec known = (old @values).get(place)

  claim ask.calls.size == if known is none { 1 } else { 0 }
  claim if known is some(value) { identical(result, value) }
  claim every ask(asked, _) returned answer {
    identical(asked, point) and identical(answer, result)
  }

  claim identical(@values.get(place), some(result))
  claim every other: Place {
    other == place or identical(@values.get(other), (old @values).get(other))
  }

  key = place_of(point)
  if @values.get(key) is some(value) { return value }
  value = ask(point, model)
  @values[key] = value
  value
}

// A claim can count this function's calls, but not those of a parameter.
fn ask(point: Point, model: fn(Point) -> F64) -> F64 { model(point) }

fn place_of(point: Point) -> Place { (key_of(point.x), key_of(point.y)) }

// 0 and -0 have different bits, but are the same place.
fn key_of(coordinate: F64) -> u64 {
  if coordinate == 0.0 { 0 } else { coordinate.bits() }
}

pub proof fn equal_points_are_one_place(a: Point, b: Point) {
  require a.x.is_finite(), a.y.is_finite()

  claim (place_of(a) == place_of(b)) == (a.x == b.x and a.y == b.y)
}
