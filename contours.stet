// Traces lines of equal noise through a model that's slow to compute.

pub module

import ./src/geometry

pub type Point = geometry.Point
