// Lemmas on which gadgets get a cue.
part of timetable

// A gadget whose strings lead back to the clock is never left idle.
pub proof fn clock_sets_off(built: Machine, cues: [Cue], card: Card) {
  require is_timetable_of(built, cues) and built.waits_on_clock(card)
  claim has_cue(cues, card)

  prove every strings in 0..shelf_count {
    if built.upstream(card, strings) is some(link) and has_cue(cues, link) { has_cue(cues, card) }
  }
}
