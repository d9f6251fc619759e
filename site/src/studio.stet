// The courtship that's on the board, and the earlier ones that Undo brings back.
import extra/undo { History }
import ./courtship { Courtship }
import ./framing { Framing, Paper, Units, View }
import ./playback
import ./studies

// The title and the framing stay as they were last set, unless Undo or Redo passes the opening of a
// link.
pub type Version { courtship: Courtship, title: Text, framed: Framing, links_opened: Int }

// The step for Undo that's under way, if any. All that one drag changes is a single step, and so is
// all that one recording does. A step goes into the history with its first real change.
type Step =
  // The next change begins a step.
  | ended
  // Further drags join the step, until they let go.
  | dragging
  // The latest change was a tap's, and began the step. So taking it back takes the step back too.
  | first_tap(history_before: History<Version>)
  // The latest change was a tap's, and joined the step of an earlier one.
  | later_tap

pub const opening = studies.shy_reply

pub var courtship = opening
pub var title = ""
pub var framed = framing.usual
pub live is_print = @framed.view == :print
var links_opened = 0
pub var history = History<Version>.new()
var step = Step.ended

// Makes the change of a tap that starts a recording.
pub fn begin_taps(changed: Courtship) {
  @step = :ended
  add_tap(changed)
}

// Makes the change of a tap as a part of its recording's step.
pub fn add_tap(changed: Courtship) {
  if changed == @courtship { return }
  if @step is :first_tap(_) | :later_tap {
    @step = :later_tap
  } else {
    @step = :first_tap(@history)
    @history.record(present())
  }

  @courtship = changed
}

// Goes back to the courtship from before the latest tap, and puts Undo and Redo back as they were
// then. Any other change ends the recording, and after that no tap can be taken back.
pub fn take_back_tap(earlier: Courtship) {
  match @step {
    :first_tap(history_before) => {
      @history = history_before
      @step = :ended
    }
    :later_tap => {}
    :ended | :dragging => panic("the latest change wasn't a tap's")
  }

  @courtship = earlier
}

// Changes the courtship as a step of its own.
fn step_to(changed: Courtship) {
  if changed != @courtship { @history.record(present()) }
  @courtship = changed
  @step = :ended
}

pub fn open(chosen: Courtship) {
  step_to(chosen)
  playback.unfold()
}

pub fn open_link(linked: Courtship, linked_title: Str, linked_framing: Framing) {
  if linked != @courtship or linked_title != @title or linked_framing != @framed {
    @history.record(present())
    restore(Version {
      courtship: linked,
      title: linked_title,
      framed: linked_framing,
      links_opened: @links_opened + 1,
    })
  }

  playback.unfold()
}

pub fn clear() {
  var silent = copy @courtship
  silent.silence()
  step_to(silent)
  playback.seek(0)
}

// While something is being dragged, the sheet shows how the courtship would end.
pub fn drag(change: fn(edit Courtship)) {
  var changed = copy @courtship
  change(edit changed)
  if changed == @courtship { return }
  if @step is not :dragging { @history.record(present()) }
  @courtship = changed
  @step = :dragging
  playback.finish()
}

// Every key and pointer that comes up calls this, so it has to leave a recording's step alone.
pub fn let_go() {
  if @step is not :dragging { return }
  @step = :ended
  playback.unfold_soon()
}

// Makes a change that takes just one click or key.
pub fn revise(change: fn(edit Courtship)) {
  drag(change)
  let_go()
}

pub fn go_back() {
  var version = present()
  if @history.undo(edit version) { restore(version) }
}

pub fn go_forward() {
  var version = present()
  if @history.redo(edit version) { restore(version) }
}

fn present() -> Version {
  Version { courtship: @courtship, title: @title, framed: @framed, links_opened: @links_opened }
}

fn restore(version: Version) {
  @courtship = version.courtship
  if version.links_opened != @links_opened {
    @title = version.title
    @framed = version.framed
  }

  @links_opened = version.links_opened
  @step = :ended
  playback.finish()
}

pub fn rename(typed: Str) { @title = typed }

pub fn show(view: View) {
  @framed.view = view
  if view == :print { playback.finish() }
}

pub fn choose_paper(paper: Paper) { @framed.change_paper(paper) }

pub fn choose_units(units: Units) { @framed.units = units }

pub fn choose_width(steps: Int) { @framed.change_width(steps) }
