// The words in which claims say "pulled, and not pushed". None of this runs.
import ./vector { Vector }

// Whether a vector differs from `plain` only toward `way`, if at all. Each axis is judged by
// itself, since there rounding can't make a small pull look like a push.
pub spec fn leans(vector: Vector, plain: Vector, way: Vector) -> Bool {
  leans_on_axis(vector.x, plain.x, way.x) and leans_on_axis(vector.y, plain.y, way.y)
}

// Whether a vector differs from `plain` in no direction at all.
pub spec fn is_level(vector: Vector, plain: Vector) -> Bool { leans(vector, plain, Vector {}) }

spec fn leans_on_axis(part: F64, plain: F64, way: F64) -> Bool {
  not (way >= 0.0 and part < plain) and not (way <= 0.0 and part > plain)
}

// The prover follows rounding through one operation at a time, so each has a lemma.
pub proof fn after_adding(vector: Vector, plain: Vector, way: Vector, other: Vector) {
  require leans(vector, plain, way)

  claim leans(other + vector, other + plain, way)
}

pub proof fn after_subtracting(vector: Vector, plain: Vector, way: Vector, other: Vector) {
  require leans(vector, plain, way)

  claim leans(vector - other, plain - other, way)
}

pub proof fn after_scaling(vector: Vector, plain: Vector, way: Vector, factor: F64) {
  require leans(vector, plain, way), not (factor < 0.0)

  claim leans(vector * factor, plain * factor, way)
}

// A force that draws one end toward the other draws that end back.
pub proof fn reaction(force: Vector, from: Vector, to: Vector, other: Vector) {
  require leans(force, Vector {}, to - from)

  claim leans(other - force, other, from - to)
}

// No force at all has no reaction.
pub proof fn no_reaction(force: Vector, other: Vector) {
  claim if force == Vector {} { is_level(other - force, other) }
}
