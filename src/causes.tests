import ./machines { Edit, apply, chain, few_cards, good_layout }
import ./morning { Job }

const job = Job { wants: [:trousers, :boots, :fed], last_minute: 60 }

// Explains why `missing` doesn't hold at the end of the morning.
fn why_not(built: Machine, missing: Condition) -> List<Finding> {
  morning = Morning.new(built, job)
  trace_back(morning, built, few_cards, morning.fired_count(), [missing])
}

test "trousers that fail over boots are traced to the gadget that put the boots on" {
  built = chain([(:tipping_bed, :bedroom), (:boot_jack, :bedroom), (:trouser_hoist, :bedroom)])
  expect why_not(built, :yes(:trousers)) == [
    Finding { depth: 0, step: 3, missing: :yes(:trousers), remover: none, lead: :misfired(2) },
    Finding { depth: 1, step: 2, missing: :no(:boots), remover: 1, lead: none },
  ]
}

test "a mishap is traced through each misfire to its first cause" {
  built = chain([
    (:tipping_bed, :bedroom),
    (:copper_kettle, :bedroom),
    (:steam_piston, :bedroom),
    (:tilting_teapot, :bathroom),
    (:trouser_hoist, :bathroom),
  ])
  expect why_not(built, :yes(:trousers)) == [
    Finding { depth: 0, step: 5, missing: :yes(:trousers), remover: none, lead: :misfired(4) },
    Finding { depth: 1, step: 4, missing: :no(:wet), remover: 3, lead: none },
    Finding { depth: 2, step: 3, missing: :yes(:hot_water), remover: 2, lead: none },
  ]
}

test "the blame goes to the gadget that removed a condition last" {
  built = chain([
    (:tipping_bed, :bedroom),
    (:copper_kettle, :bedroom),
    (:tilting_teapot, :bedroom),
    (:geyser, :bathroom),
    (:egg_boiler, :bathroom),
  ])
  expect why_not(built, :yes(:hot_water))[0].remover == 4
}

test "a supplier may be too late, never set off, or still in the hand" {
  var built = chain([(:buttering_arm, :bedroom), (:boot_jack, :hall)])
  expect why_not(built, :no(:buttered))[1].lead == :still_in_hand(:toaster)
  built.lay(:toaster, :kitchen)
  expect why_not(built, :no(:buttered))[1].lead == :loose_string(:toaster, :toaster)
  built.tie(:toaster, :gadget(:boot_jack))
  expect why_not(built, :no(:buttered))[1].lead
    == :too_late(Cue { minute: 7, shelf: 8, card: :toaster })
}

test "he may have left a room, or have had no way into it" {
  built = chain([(:tipping_bed, :bedroom), (:roller_rug, :bedroom)])
  expect why_not(built, :at(:bedroom))
    == [Finding { depth: 0, step: 2, missing: :at(:bedroom), remover: 1, lead: none }]
  expect why_not(built, :at(:street))[0].lead == :no_mover(:hall)
}

test "a condition that holds needs no explaining" {
  expect why_not(chain(good_layout), :yes(:fed)).is_empty()
}

test "a misfire lists all of its unmet needs, and none that was met" {
  built = chain([(:tipping_bed, :bedroom), (:trouser_hoist, :bedroom), (:sponge_wheel, :bathroom)])
  expect Morning.new(built, job).missing_at(2) == [:at(:bathroom), :yes(:hot_water), :no(:trousers)]
}

// This goes back to the card, since the trace itself starts from `missing_at`.
fn unmet_needs(morning: Morning, step: Size) -> List<Condition> {
  cue = morning.cues[step]
  cue.card.needs(cue.room()).filter(need => not morning.worlds[step].meets(need))
}

test "every misfire is explained, and so is each one that a finding names" (edits: List<Edit>) {
  var built = chain([
    (:tipping_bed, :bedroom),
    (:copper_kettle, :bedroom),
    (:roller_rug, :bedroom),
    (:sponge_wheel, :bathroom),
    (:tilting_teapot, :bathroom),
    (:trouser_hoist, :bathroom),
    (:buttering_arm, :kitchen),
    (:toaster, :kitchen),
  ])
  for step in edits {
    apply(edit built, step) catch _ {}
  }

  morning = Morning.new(built, job)
  for step in 0..morning.fired_count() {
    findings = trace_back(morning, built, few_cards, step, morning.missing_at(step))
    expect findings.filter(finding => finding.depth == 0).map(finding => finding.missing)
      == unmet_needs(morning, step)
    for finding in findings {
      if finding.lead is some(:misfired(misfire)) { expect not morning.worked(misfire) }
      for misfire in misfires_behind(morning, finding) {
        expect findings.filter(other => other.step == misfire).map(other => other.missing)
          == unmet_needs(morning, misfire)
      }
    }
  }
}
