// Tells the morning in words.
import ./causes { Finding, Lead, trace_back }
import ./cards { Card }
import ./machine { Machine }
import ./morning { Job, Morning }
import ./styles { time_of_day }
import ./timetable { is_timetable_of }
import ./world { Condition }

// `causes` has a paragraph for each missing condition, with how deep in the chain of causes it is.
pub data Report { headline: Text, is_good: Bool, causes: List<(Size, Text)> = [] }

// What happened when the gadget at this step fired.
pub fn of_step(morning: Morning, built: Machine, hand: [Card], step: Size) -> Report {
  require step < morning.fired_count()
  proved require is_timetable_of(built, morning.cues) and built.is_made_from(hand)
  claim result.is_good == morning.worked(step)
  claim result.headline.starts_with(
    "{time_of_day(morning.cues[step].minute)} The {morning.cues[step].card.title()}"
  )
  claim every need in morning.missing_at(step) { names_missing(result, need) }

  cue = morning.cues[step]
  (card, room) = (cue.card, cue.room())
  subject = "{time_of_day(cue.minute)} The {card.title()}"
  if morning.worked(step) {
    return Report { headline: "{subject} {card.face().deed}.", is_good: true }
  }

  mishap = if card.mishap(room, morning.worlds[step]) is some(harm) {
    ", and {harm.story}!"
  } else {
    "."
  }

  findings = trace_back(morning, built, hand, step, morning.missing_at(step))
  Report {
    headline: "{subject} misfires{mishap}",
    is_good: false,
    causes: paragraphs(morning, findings),
  }
}

// How the morning ended, and why each goal that he missed was missed.
pub fn of_ending(morning: Morning, built: Machine, hand: [Card], job: Job) -> Report {
  proved require is_timetable_of(built, morning.cues) and built.is_made_from(hand)
  claim result.is_good == (morning.ending(job) is :success)
  claim if morning.ending(job) is :woken { names_missing(result, :no(:awake)) }
  claim if morning.ending(job) is not :woken {
    every goal: Condition {
      if job.asks_for(goal) and not morning.last_world().meets(goal) { names_missing(result, goal) }
    }
  }

  ending = morning.ending(job)
  time = time_of_day(morning.end_minute(job))
  place = morning.last_world().place.title
  headline = match ending {
    :success => "{time} He strolls off to work, dressed and fast asleep. It works!"
    :not_presentable => "{time} He's out of the door, but not as he should be."
    :woken => "{time} He's wide awake in the {place}, and the morning is ruined."
    :overslept => "{time} Time is up. He wakes by himself, in the {place}."
  }

  // Once he's woken, the rest had no chance to happen.
  wanted: List<Condition> = if ending is :woken { [:no(:awake)] } else { job.goals() }
  findings = trace_back(morning, built, hand, morning.fired_count(), wanted)
  Report { headline, is_good: ending is :success, causes: paragraphs(morning, findings) }
}

spec fn names_missing(told: Report, missing: Condition) -> Bool {
  any cause in told.causes {
    cause.0 == 0 and cause.1.starts_with("Missing: {missing.label()}.")
  }
}

fn paragraphs(morning: Morning, findings: [Finding]) -> List<(Size, Text)> {
  findings.map(finding => (finding.depth, paragraph(morning, finding)))
}

fn paragraph(morning: Morning, finding: Finding) -> Text {
  claim if finding.depth == 0 { result.starts_with("Missing: {finding.missing.label()}.") }
  claim if finding.remover is some(step) {
    result.contains(removal(morning, step, finding.missing))
  }

  subject = if finding.depth == 0 {
    "Missing"
  } else {
    "The {morning.cues[finding.step].card.title()} was missing"
  }

  var text = "{subject}: {finding.missing.label()}."
  if finding.remover is some(step) { text.add(" {removal(morning, step, finding.missing)}") }
  if finding.lead is some(lead) { text.add(" {lead_text(morning, finding.step, lead)}") }
  if finding.remover is none and finding.lead is none {
    text.add(" No card in this hand supplies that.")
  }

  text
}

fn removal(morning: Morning, step: Size, removed: Condition) -> Text {
  claim result.starts_with("The {morning.cues[step].card.title()} ")
  claim result.ends_with(" at {time_of_day(morning.cues[step].minute)}.")

  cue = morning.cues[step]
  deed = if removed is :at(_) {
    "took him away"
  } else if morning.worked(step) {
    "removed that"
  } else {
    "removed that by misfiring"
  }

  "The {cue.card.title()} {deed} at {time_of_day(cue.minute)}."
}

fn lead_text(morning: Morning, step: Size, lead: Lead) -> Text {
  match lead {
    :misfired(misfire) => {
      cue = morning.cues[misfire]
      "The {cue.card.title()} misfired at {time_of_day(cue.minute)}."
    }
    :too_late(cue) if step < morning.fired_count() and morning.cues[step].minute == cue.minute =>
      "The {cue.card.title()} comes later in the same minute."
    :too_late(cue) => "The {cue.card.title()} comes too late, at {time_of_day(cue.minute)}."
    :loose_string(card, end) if card == end => "Nothing sets off the {card.title()}."
    :loose_string(card, end) =>
      "The {card.title()} waits on the {end.title()}, which nothing sets off."
    :looped_strings(card) => "The {card.title()} waits on strings that go round in a loop."
    :still_in_hand(card) => "The {card.title()} is still in your hand."
    :only_by_misfire(card) => "Only a misfire could supply that, such as the {card.title()}'s."
    :no_mover(room) => "No gadget in the {room.title} moves him on."
  }
}
