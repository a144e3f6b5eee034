// The lemmas behind `no_care_helps`.
part of forecast

spec fn is_quiet(instant: Instant) -> Bool {
  not instant.tips and every stress in instant.stresses { stress.strain <= 100 }
}

spec fn are_alike(one: Trial, other: Trial) -> Bool {
  one.chair.frame == other.chair.frame and one.customer == other.customer
}

proof fn compare(one: Trial, other: Trial, step: Size) {
  require are_alike(one, other)
  require step < one.sitting.instants.size and step < other.sitting.instants.size
  claim sitting.differ_only_by_oil(
    one.sitting.instants[step],
    one.chair.oiled,
    other.sitting.instants[step],
    other.chair.oiled,
  )

  sitting.oil_changes_nothing_else(
    Skeleton(one.chair.frame),
    one.customer,
    one.sitting,
    one.chair.oiled,
    other.sitting,
    other.chair.oiled,
    step,
  )
}

// If any oil gets a chair through a sitting, then oil on just the joints that creak does.
proof fn care_is_enough(dry: Trial, cared: Trial, best: Trial) {
  require are_alike(dry, best) and are_alike(cared, best)
  require every instant in best.sitting.instants { is_quiet(instant) }
  require every joint in dry.chair.oiled { best.chair.oiled.has(joint) }
  require every joint: Joint {
    cared.chair.oiled.has(joint)
      == (dry.chair.oiled.has(joint) or creaks_at(joint, dry.sitting.instants))
  }

  claim every instant in cared.sitting.instants { is_quiet(instant) }

  // Oil doesn't stop a fall, so the dry sitting wasn't cut short.
  prove best.sitting.instants.size == 41

  compare(dry, best, dry.sitting.instants.size - 1)

  // Whatever creaked must have been oiled in the best trial too.
  prove every step, instant in dry.sitting.instants {
    every stress in instant.stresses { stress.strain <= 100 or best.chair.oiled.has(stress.joint) }
  } by {
    compare(dry, best, step)
  }

  prove every joint in cared.chair.oiled { best.chair.oiled.has(joint) }

  // So each joint is either oiled as it is in the best trial, or as quiet as it was when dry.
  prove every step, instant in cared.sitting.instants { is_quiet(instant) } by {
    compare(cared, best, step)
    compare(cared, dry, step)
  }
}
