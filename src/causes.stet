// Traces a missing condition back through the gadgets that caused it.
part true_causes

import ./cards { Card }
import ./machine { Machine, room_of, shelf_count }
import ./morning { Morning }
import ./timetable { Cue, clock_sets_off, has_cue, is_timetable_of }
import ./world { Condition, Place, World }

// A condition that was missing just before `step`, and why. `remover` is the step that took it
// away, or none if it had never held. A finding explains a misfire that's named in the nearest
// finding above it that has a lesser `depth`.
pub data Finding { depth: Size, step: Size, missing: Condition, remover: Size?, lead: Lead? }

// What became of the gadget that could have supplied a condition.
pub type Lead =
  | misfired(Size)
  | too_late(Cue)
  | loose_string(Card, loose_end: Card)
  | looped_strings(Card)
  | still_in_hand(Card)
  | only_by_misfire(Card)
  | no_mover(Place)

// Explains each of the conditions that didn't hold just before `step`, and each misfire behind it.
pub fn trace_back(
  morning: Morning,
  built: Machine,
  hand: [Card],
  step: Size,
  wanted: [Condition],
) -> List<Finding> {
  require step < morning.worlds.size
  proved require is_timetable_of(built, morning.cues) and built.is_made_from(hand)
  claim every finding in result { is_true(morning.worlds, finding) }
  claim every finding in result { has_true_lead(morning, built, hand, finding) }
  claim every missing in wanted {
    morning.worlds[step].meets(missing)
      or any finding in result { finding.step == step and finding.missing == missing }
  }

  // Nothing is named but what was asked about, or a need of a gadget that fired earlier.
  claim every finding in result { is_relevant(morning, step, wanted, finding.question()) }

  // Each gadget that a finding blames is followed up, with every need that it was missing.
  claim every finding in result {
    if finding.remover is some(remover) { is_explained(morning, result, remover) }
  }

  claim every finding in result {
    if finding.lead is some(:misfired(misfire)) { is_explained(morning, result, misfire) }
  }

  var findings = List<Finding>(), explained = Set<Size>()
  var questions = questions_on(wanted, step, 0)

  while questions.pop() is some(question) {
    invariant every finding in findings { is_true(morning.worlds, finding) }
    invariant every finding in findings { has_true_lead(morning, built, hand, finding) }
    invariant every missing in wanted {
      morning.worlds[step].meets(missing)
        or is_answered(findings, step, missing)
        or is_open(questions, step, missing)
    }

    invariant every finding in findings { is_relevant(morning, step, wanted, finding.question()) }
    invariant every open in questions { is_relevant(morning, step, wanted, open) }
    invariant every finding in findings {
      if finding.remover is some(remover) { morning.worked(remover) or explained.has(remover) }
    }

    invariant every finding in findings {
      if finding.lead is some(:misfired(misfire)) { explained.has(misfire) }
    }

    invariant every done in explained { is_covered(morning, findings, questions, done) }

    if morning.worlds[question.step].meets(question.missing) { continue }
    finding = answer(morning, built, hand, question)
    findings.push(finding)
    misfires = misfires_behind(morning, finding)
    spec explained_before = explained
    for at, misfire in reverse misfires {
      invariant every done in explained_before { explained.has(done) }
      invariant every done in misfires[at..] { explained.has(done) }
      invariant every done in explained { is_covered(morning, findings, questions, done) }

      if explained.has(misfire) { continue }
      explained.add(misfire)
      questions.append(questions_on(morning.missing_at(misfire), misfire, finding.depth + 1))
    }
  }

  findings
}

data Question { depth: Size, step: Size, missing: Condition }

// These go on a stack, so they're last first.
fn questions_on(wanted: [Condition], step: Size, depth: Size) -> List<Question> {
  claim every missing in wanted { is_open(result, step, missing) }
  claim every open in result {
    open.depth == depth and open.step == step and wanted.has(open.missing)
  }

  wanted.reversed().map(missing => Question { depth, step, missing })
}

fn answer(morning: Morning, built: Machine, hand: [Card], question: Question) -> Finding {
  require question.step < morning.worlds.size
  require not morning.worlds[question.step].meets(question.missing)
  proved require is_timetable_of(built, morning.cues) and built.is_made_from(hand)
  claim has_true_lead(morning, built, hand, result)
  claim is_true(morning.worlds, result) and result.question() == question
  claim if result.lead is some(:misfired(misfire)) { misfire < question.step }

  Question { depth, step, missing } = question
  remover = morning.worlds[..step].find_last_where(world => world.meets(missing))

  // No gadget brings him back to a room that he has left.
  is_past_help = missing is :at(_) and remover is not none
  since = if remover is some(removed) { removed + 1 } else { 0 }
  lead = if is_past_help { none } else { find_lead(morning, built, hand, question, since) }
  Finding { depth, step, missing, remover, lead }
}

// Looks for the gadget that came nearest to supplying the condition, from step `since` onward.
fn find_lead(
  morning: Morning,
  built: Machine,
  hand: [Card],
  question: Question,
  since: Size,
) -> Lead? {
  proved require is_timetable_of(built, morning.cues) and built.is_made_from(hand)
  proved require since <= question.step < morning.worlds.size
  proved require every step in since..=question.step {
    not morning.worlds[step].meets(question.missing)
  }

  proved require since == 0 or question.missing is not :at(_)
  claim if result is some(lead) { is_true_lead(morning, built, hand, question, lead) }
  claim if result is none and since == 0 { has_no_supplier(hand, question.missing) }

  for step in since..morning.cues.size {
    cue = morning.cues[step]
    if not cue.card.changes(cue.room()).has(question.missing) { continue }
    return if step < question.step { :misfired(step) } else { :too_late(cue) }
  }

  for card in hand {
    room = built.room_with(:gadget(card)) else continue
    has_cue = morning.cues.any(cue => cue.card == card)
    if has_cue or not card.changes(room).has(question.missing) { continue }
    return if built.loose_end(card) is some(end) {
      :loose_string(card, end)
    } else {
      prove not built.waits_on_clock(card) by {
        if built.waits_on_clock(card) { clock_sets_off(built, morning.cues, card) }
      }

      :looped_strings(card)
    }
  }

  if question.missing is :at(place) {
    return :no_mover(try Place.all.first_where(room => room.onward() == place))
  }

  for card in hand {
    if built.shelf_of(card) is none and card.face().changes.has(question.missing) {
      return :still_in_hand(card)
    }
  }

  // With a remover, a supplier may have fired before `since`. Without one, that leaves a mishap.
  if since == 0 and question.missing is :yes(fact) {
    return :only_by_misfire(try hand.first_where(card => card.face().mishap?.fact == fact))
  }

  none
}

fn misfires_behind(morning: Morning, finding: Finding) -> List<Size> {
  var steps = List<Size>()
  if finding.remover is some(step) and not morning.worked(step) { steps.push(step) }
  if finding.lead is some(:misfired(step)) { steps.push(step) }
  steps
}
