// The page's state, and what the player can do to it.
import ./address { family_in_address, show_in_address }
import ./calls { notes_for, song_of }
import ./rules/families { FamilyId }
import ./saved
import ./session { Session }
import ./sound

// A longer gap between frames counts as this long, so that a stall can't skip a whole swing.
const longest_frame_seconds = 0.1

const settling_ticks = 340

pub type Holder = space | pointer(id: Int)

pub type Panel = study | families | help

pub var session = Session(family_in_address() else saved.scores.first_not_crossed())

// The dialog that's open. The forest stands still behind it.
pub var panel: Panel? = none

// The gibbon flies when the last of these lets go.
var holders: List<Holder> = []

pub fn start(id: FamilyId, is_demo: Bool = false) {
  @session = Session(id, is_demo: is_demo)
  @holders.clear()
  close_panel()
}

task keep_address {
  restart on @session.id

  show_in_address(@session.id)
}

pub fn open_panel(chosen: Panel) {
  interrupt()
  @panel = chosen
}

pub fn close_panel() {
  @panel = none
  Window.focus("stage")
}

// The score is saved at once, and the study comes up when the last gibbon has had time to settle.
task celebrate {
  run while @session.crossing.is_finished()

  if not @session.is_demo { saved.record(@session.id, @session.crossing.leaps) }
  sound.play(song_of(@session.crossing.troop.family))
  await until @session.ticks_since_finish > settling_ticks or @panel == :study
  open_panel(:study)
}

pub fn press(holder: Holder) {
  if @session.is_demo and not @session.crossing.is_finished() { start(@session.id) }
  if not @holders.has(holder) { @holders.push(holder) }
  @session.hold()
}

pub fn release(holder: Holder) {
  if not @holders.has(holder) { return }
  @holders.retain(other => other != holder)
  if not @holders.is_empty() { return }
  @session.let_go()
  sound.wake()
}

pub fn hurry() { @session.hurry() }

pub fn interrupt() {
  @session.interrupt()
  @holders.clear()
}

pub fn advance(seconds: F64) {
  if @panel is not none { return }
  events = @session.advance(min(seconds, longest_frame_seconds), is_guided: saved.shows_guide)
  for event in events { sound.play(notes_for(event)) }
}
