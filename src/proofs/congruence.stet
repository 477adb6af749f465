// The facts about divisibility that solving a congruence rests on.
part of congruence

// The j for which a member is `least + step * j`.
spec fn Progression.position(self, k: Int) -> Int { cofactor(@step.value(), k - @least.value()) }

proof fn common_factor_cancels(factor: Int, divisor: Int, number: Int) {
  require factor > 0
  claim divides(factor * divisor, factor * number) == divides(divisor, number)
}

proof fn common_factor_is_needed(value: Linear, divisor: Int, factor: Int, k: Int) {
  require divides(factor, divisor), divides(factor, value.per_k.value())
  claim if divides(divisor, value.at(k)) { divides(factor, value.fixed.value()) }
}

// Here x is the inverse of `per_k` modulo `divisor`.
proof fn inverse_solves(fixed: Int, per_k: Int, divisor: Int, x: Int, y: Int, k: Int) {
  require per_k * x + divisor * y == 1
  claim divides(divisor, fixed + per_k * k) == divides(divisor, k + fixed * x)
}

proof fn progressions_nest(outer_step: Int, least: Int, inner_step: Int, number: Int) {
  require outer_step > 0
  claim divides(outer_step * inner_step, number - outer_step * least)
    == (divides(outer_step, number) and divides(inner_step, cofactor(outer_step, number) - least))
}
