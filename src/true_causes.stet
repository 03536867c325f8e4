// What it means for a trace to be true and complete. The claims in causes.stet are in these terms.
part of causes

// The condition was missing. Its remover found it holding, and it has been missing ever since. If
// there's no remover, it has been missing since dawn.
spec fn is_true(worlds: [World], finding: Finding) -> Bool {
  finding.step < worlds.size and match finding.remover {
    some(remover) => remover < finding.step
      and worlds[remover].meets(finding.missing)
      and every since in remover + 1..=finding.step { not worlds[since].meets(finding.missing) }
    none => every since in 0..=finding.step { not worlds[since].meets(finding.missing) }
  }
}

// A finding with no remover and no lead is told as "No card in this hand supplies that".
spec fn has_true_lead(morning: Morning, built: Machine, hand: [Card], finding: Finding) -> Bool {
  opaque
  match finding.lead {
    some(lead) => is_true_lead(morning, built, hand, finding.question(), lead)
    none => finding.remover is not none or has_no_supplier(hand, finding.missing)
  }
}

spec fn is_true_lead(
  morning: Morning,
  built: Machine,
  hand: [Card],
  asked: Question,
  lead: Lead,
) -> Bool {
  missing = asked.missing
  match lead {
    :misfired(step) => step < asked.step < morning.worlds.size
      and supplies(morning.cues[step], missing)
      and not morning.worked(step)
    :too_late(cue) => supplies(cue, missing)
      and any step in asked.step..morning.cues.size { morning.cues[step] == cue }
    :loose_string(card, end) => is_idle_supplier(morning, built, card, missing)
      and built.waits_on(card, end)
      and built.shelf_of(end) is not none
      and built.trigger_of(end) is none
    :looped_strings(card) =>
      is_idle_supplier(morning, built, card, missing) and built.waits_on_loop(card)
    :still_in_hand(card) =>
      hand.has(card) and built.shelf_of(card) is none and card.face().changes.has(missing)
    :only_by_misfire(card) => hand.has(card)
      and missing is :yes(fact)
      and card.face().mishap?.fact == fact
      and every other in hand { not other.face().changes.has(missing) }
    :no_mover(room) =>
      room != :street and missing == :at(room.onward()) and has_no_mover(built, room)
  }
}

spec fn supplies(cue: Cue, missing: Condition) -> Bool { cue.card.changes(cue.room()).has(missing) }

spec fn is_idle_supplier(morning: Morning, built: Machine, card: Card, missing: Condition) -> Bool {
  shelf = built.shelf_of(card) else return false
  card.changes(room_of(shelf)).has(missing) and not has_cue(morning.cues, card)
}

spec fn has_no_mover(built: Machine, room: Place) -> Bool {
  every shelf in 0..shelf_count {
    if room_of(shelf) == room and built.shelves[shelf] is some(gadget) {
      gadget.card.face().role is not :moves_him
    }
  }
}

spec fn has_no_supplier(hand: [Card], missing: Condition) -> Bool {
  missing is not :at(_) and every card in hand { never_brings_about(card, missing) }
}

// Wherever and whenever the gadget fires, and whether or not it works.
spec fn never_brings_about(card: Card, missing: Condition) -> Bool {
  every room: Place {
    every before: World {
      before.meets(missing) or not card.fire(room, before).meets(missing)
    }
  }
}

spec fn is_relevant(morning: Morning, step: Size, wanted: [Condition], asked: Question) -> Bool {
  if asked.depth == 0 { return asked.step == step and wanted.has(asked.missing) }
  asked.step < step < morning.worlds.size and morning.missing_at(asked.step).has(asked.missing)
}

spec fn is_explained(morning: Morning, findings: [Finding], step: Size) -> Bool {
  step < morning.fired_count()
    and every need in morning.missing_at(step) { is_answered(findings, step, need) }
}

// Each need that was missing at this step has been explained, or is waiting to be.
spec fn is_covered(
  morning: Morning,
  findings: [Finding],
  questions: [Question],
  step: Size,
) -> Bool {
  step < morning.fired_count() and every need in morning.missing_at(step) {
    is_answered(findings, step, need) or is_open(questions, step, need)
  }
}

spec fn is_answered(findings: [Finding], step: Size, missing: Condition) -> Bool {
  any finding in findings { finding.step == step and finding.missing == missing }
}

spec fn is_open(questions: [Question], step: Size, missing: Condition) -> Bool {
  any open in questions { open.step == step and open.missing == missing }
}

spec fn Finding.question(self) -> Question {
  Question { depth: @depth, step: @step, missing: @missing }
}
