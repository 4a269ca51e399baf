// Puts results into words.
import ./keep { Plan, Reason }
import ./world { World }

pub fn plan_summary(world: World, plan: Plan) -> Text {
  counts = Reason.all.map(
    reason => "{plan.count((_, each) => each == reason).with_commas()} {reason.description}"
  )
  "Keeping {plan.size.with_commas()} of {chunks(world.size)}: {counts.join(", ")}."
}

pub fn chunks(count: Int) -> Text { count.with_noun("chunk", "chunks") }

pub fn bytes(count: Int) -> Text {
  (unit, name) = if count < 1 << 20 {
    (1 << 10, "KiB")
  } else if count < 1 << 30 {
    (1 << 20, "MiB")
  } else {
    (1 << 30, "GiB")
  }

  "{(F64(count) / F64(unit)).to_fixed(1)} {name}"
}

expect bytes(9216) == "9.0 KiB" and bytes(3 << 19) == "1.5 MiB" and bytes(40 << 30) == "40.0 GiB"
