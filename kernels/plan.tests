import ../planning/recipe { Recipe }

// The plan with no shortcuts, so that every row is answered at this width.
fn at_width(plan: Plan, width: Width) -> Plan {
  recipe = Recipe { ..plan.kernel.recipe, width }
  Plan {
    ..plan,
    kernel: kernel.without_shortcuts(Shape { left: plan.left, right: plan.right }, recipe),
  }
}

// Short types would never reach the wider kernels by themselves, and they make ties common.
test "wider arithmetic gives the same results" {
  (operation, rounding, width) =
    (each(Operation.all), each(Round.all), each(Width.two_words, :four_words))
  types = [DecimalType(2, 0), DecimalType(2, 1), DecimalType(3, 3)]
  samples: List<i128> = [-99, -50, -25, -4, -1, 0, 1, 2, 5, 8, 15, 95, 99]
  a = samples.flat_map(units => List.filled(samples.size, units))
  b = samples.flat_map(_ => copy samples)
  for left in types {
    for right in types {
      for into in types {
        plan = Plan(operation, left, right, rounding, into)
        (lefts, rights) = (Column(left, a), Column(right, b))
        (narrow, wide) = (plan.run(lefts, rights), at_width(plan, width).run(lefts, rights))
        expect plan.width() == :one_word
        expect wide.values == narrow.values and wide.overflowed == narrow.overflowed
        expect wide.divided_by_zero == narrow.divided_by_zero
      }
    }
  }
}
