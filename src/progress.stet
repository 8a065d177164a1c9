// What has become of each letter, and all that can happen to it next.
import json { Json }

// A letter with no mark is in line, and if it's in the history, that's for a reprint. It's marked
// as offered before its first byte is written, so one that a later run finds that way may or may
// not have been read.
pub type Mark = offered | uncertain | handed_over

// One handover. It's confirmed if the clerk vouched for it, and otherwise was seen to be drained.
pub data Entry { id: Text, confirmed: Bool = false }

pub type Progress {
  pub id_column: Text? = none,
  pub readonly marks: Map<Text, Mark>,     // by recipient's id
  pub readonly history: List<Entry> = [],  // oldest first
}
  claim every method except [reprint] { keeps_handed_over(old @marks, @marks) }
  claim every method { keeps_entries(old @history, @history) }

  // Nothing but a request lets a letter have another handover.
  claim every method except [reprint, upgrade] {
    every id: Text {
      copies_allowed(@marks, @history, id) <= copies_allowed(old @marks, old @history, id)
    }
  }

pub Progress is Json { is_saved = true }

pub fn Progress.new() -> Progress { Progress { marks: Map() } }

pub spec fn keeps_handed_over(was: Map<Text, Mark>, now: Map<Text, Mark>) -> Bool {
  every id, mark in was {
    if mark == :handed_over { now.get(id) == :handed_over }
  }
}

// Every entry is still there, under the same number.
pub spec fn keeps_entries(was: [Entry], now: [Entry]) -> Bool {
  was.size <= now.size and now[..was.size] == was
}

// Only `id` has changed, and it now has `mark`.
pub spec fn only_sets(was: Map<Text, Mark>, now: Map<Text, Mark>, id: Str, mark: Mark?) -> Bool {
  now.get(id) == mark and every other: Text { other == id or now.get(other) == was.get(other) }
}

pub fn Progress.ids_marked(self, wanted: Mark) -> List<Text> {
  claim every id: Text { result.has(id) == (@marks.get(id) == wanted) }

  @marks.keys().filter(id => @marks[id] == wanted)
}

pub spec fn Progress.has_entry(self, id: Str) -> Bool {
  any entry in @history { entry.id == id }
}

pub spec fn Progress.is_recorded(self, id: Str) -> Bool { @marks.has(id) or @has_entry(id) }

pub spec fn Progress.awaits_reprint(self, id: Str) -> Bool { @has_entry(id) and not @marks.has(id) }

// The handovers that a letter has had, and the one that it can still have with no new request.
spec fn copies_allowed(marks: Map<Text, Mark>, history: [Entry], id: Str) -> Int {
  history.count(entry => entry.id == id) + if marks.get(id) == :handed_over { 0 } else { 1 }
}

// In the order of each letter's latest entry.
pub fn Progress.ids_to_reprint(self) -> List<Text> {
  claim every id: Text { result.has(id) == @awaits_reprint(id) }

  var ids = Set<Text>()
  for at, entry in reverse @history {
    invariant every id: Text {
      ids.has(id) == (not @marks.has(id) and any later in @history[at..] { later.id == id })
    }

    if not @marks.has(entry.id) { _ = ids.add(entry.id) }
  }

  ids.keys().reversed()
}

pub fn Progress.offer(edit self, id: Str) {
  require not @marks.has(id)
  claim only_sets(old @marks, @marks, id, :offered)
  claim @history == old @history

  @marks[id] = :offered
}

// How an offer ended. It's interrupted if the server stopped while the reader still had the letter.
pub table Outcome | mark: Mark? {
  drained         | :handed_over
  abandoned       | none
  out_of_time     | none
  interrupted     | :uncertain
}

// The reader didn't get all of the letter, and no longer can, so it's to be offered again.
pub spec fn Outcome.is_lost_turn(self) -> Bool { self is :abandoned | :out_of_time }

pub fn Progress.settle(edit self, id: Str, outcome: Outcome) {
  require @marks.get(id) == :offered
  claim only_sets(old @marks, @marks, id, outcome.mark)
  claim @history == if outcome == :drained { old @history + [Entry { id }] } else { old @history }

  @record(id, outcome.mark, confirmed: false)
}

// Gives an offered or uncertain letter its new mark, and an entry if that hands it over.
fn Progress.record(edit self, id: Str, new_mark: Mark?, confirmed: Bool) {
  require @marks.get(id) is some(:offered | :uncertain)

  if new_mark == :handed_over { @history.push(Entry { id, confirmed }) }
  if new_mark is some(mark) { @marks[id] = mark } else { @marks.swap_remove(id) }
}

// A file from before there was a history has a plain entry for each handed-over letter, in order.
pub spec fn upgraded(saved: Progress) -> Progress {
  if not saved.history.is_empty() { return saved }
  ids = saved.marks.keys().filter(id => saved.marks[id] == :handed_over)
  Progress { ..saved, history: ids.map(id => Entry { id }) }
}

// Only such a file can have a handed-over letter and no entries.
pub fn Progress.upgrade(edit self) {
  claim identical(self, upgraded(old self))

  if @history.is_empty() { @history = @ids_marked(:handed_over).map(id => Entry { id }) }
}

// Each unfinished offer has become uncertain, and nothing else has changed.
pub spec fn is_recovered(was: Progress, now: Progress) -> Bool {
  now.id_column == was.id_column and now.history == was.history and every id: Text {
    now.marks.get(id) == if was.marks.get(id) == :offered { :uncertain } else { was.marks.get(id) }
  }
}

// Takes account of a run that ended in the middle of an offer.
pub fn Progress.recover(edit self) {
  claim is_recovered(old self, self)

  for _, edit mark in @marks {
    if mark == :offered { mark = :uncertain }
  }
}

// The clerk's word on an uncertain letter.
pub table Decision | mark: Mark? {
  confirm          | :handed_over
  resend           | none
}

// Returns false, and changes nothing, unless the letter is uncertain.
pub fn Progress.decide(edit self, id: Str, decision: Decision) -> Bool {
  claim result == ((old @marks).get(id) == :uncertain)
  claim if result {
    only_sets(old @marks, @marks, id, decision.mark)
  } else {
    identical(self, old self)
  }

  // Whatever the table says, a confirmed letter is out of line, and one to resend is back in it.
  claim if result and decision == :confirm { @marks.get(id) == :handed_over }
  claim if result and decision == :resend { not @marks.has(id) }

  claim @history
    == if result and decision == :confirm {
      old @history + [Entry { id, confirmed: true }]
    } else {
      old @history
    }

  if @marks.get(id) != :uncertain { return false }
  @record(id, decision.mark, confirmed: true)
  true
}

// Why a letter can't be reprinted.
pub type Refusal = uncertain(id: Text) | never_handed_over(id: Text)

pub spec fn Progress.can_reprint(self, id: Str) -> Bool {
  @has_entry(id) and @marks.get(id) is none | some(:handed_over)
}

// Each of `ids` awaits a reprint, and nothing else has changed.
pub spec fn only_puts_back(was: Progress, now: Progress, ids: [Text]) -> Bool {
  now.id_column == was.id_column and now.history == was.history and every id: Text {
    if ids.has(id) { now.awaits_reprint(id) } else { now.marks.get(id) == was.marks.get(id) }
  }
}

// Puts all of these letters back in line, or none. Returns how many weren't there already.
pub fn Progress.reprint(edit self, ids: [Text]) -> Int {
  claim succeeds == every id in ids { (old self).can_reprint(id) }
  claim if succeeds { only_puts_back(old self, self, ids) } else { identical(self, old self) }

  // However often a letter is named, that's for one more handover at most.
  claim every id: Text {
    copies_allowed(@marks, @history, id)
      <= copies_allowed(old @marks, old @history, id) + if ids.has(id) { 1 } else { 0 }
  }

  entered = Set.of(@history.map(entry => entry.id))
  for id in ids {
    if @marks.get(id) is some(:offered | :uncertain) { fail Refusal.uncertain(id) }
    if not entered.has(id) { fail Refusal.never_handed_over(id) }
  }

  wanted = Set.of(ids)
  marked = @marks.size
  @marks.retain((id, _) => not wanted.has(id))
  marked - @marks.size
}

// Each letter that awaited a reprint is handed over, and nothing else has changed.
pub spec fn only_cancels(was: Progress, now: Progress) -> Bool {
  now.id_column == was.id_column and now.history == was.history and every id: Text {
    now.marks.get(id) == if was.awaits_reprint(id) { :handed_over } else { was.marks.get(id) }
  }
}

// Returns how many letters were taken out of line.
pub fn Progress.cancel_reprints(edit self) -> Int {
  claim only_cancels(old self, self)

  ids = @ids_to_reprint()
  for id in ids { @marks[id] = :handed_over }
  ids.size
}
