// The courtship that's on the board, and the earlier ones that Undo brings back.
import extra/undo { History }
import ./courtship { Courtship }
import ./framing { Framing, Paper, Units, View }
import ./playback
import ./studies

// The title and the framing stay as they were last set, unless Undo or Redo passes the opening of a
// link.
pub type Version { courtship: Courtship, title: Text, framed: Framing, links_opened: Int }

pub const opening = studies.shy_reply

pub var courtship = opening
pub var title = ""
pub var framed = framing.usual
pub live is_print = @framed.view == :print
var links_opened = 0
pub var history = History<Version>.new()

// All the changes that one drag makes are a single step for Undo.
pub var is_dragging = false

// A step goes into the history with its first real change, which may not be its first tap.
var is_step_recorded = false

// The history as it was before the latest change, if that change added a step to it.
var earlier_history: History<Version>? = none

// Changes the courtship as a part of the latest step.
pub fn amend(changed: Courtship) {
  if changed == @courtship { return }
  @earlier_history = if @is_step_recorded { none } else { @history }
  if not @is_step_recorded { @history.record(present()) }
  @is_step_recorded = true
  @courtship = changed
}

// Goes back to the courtship from before the latest change, and leaves nothing for Undo or Redo.
pub fn retract(earlier: Courtship) {
  if @earlier_history.take() is some(history) {
    @history = history
    @is_step_recorded = false
  }

  @courtship = earlier
}

// Changes the courtship as a step of its own.
pub fn step_to(changed: Courtship) {
  @is_step_recorded = false
  amend(changed)
  @is_dragging = false
}

pub fn open(chosen: Courtship) {
  step_to(chosen)
  playback.unfold()
}

pub fn open_link(linked: Courtship, linked_title: Str, linked_framing: Framing) {
  if linked != @courtship or linked_title != @title or linked_framing != @framed {
    @history.record(present())
    restore(Version {
      courtship: linked,
      title: linked_title,
      framed: linked_framing,
      links_opened: @links_opened + 1,
    })
  }

  playback.unfold()
}

pub fn clear() {
  var silent = copy @courtship
  silent.silence()
  step_to(silent)
  playback.seek(0)
}

// While something is being dragged, the sheet shows how the courtship would end.
pub fn drag(change: fn(edit Courtship)) {
  var changed = copy @courtship
  change(edit changed)
  if changed == @courtship { return }
  if @is_dragging { amend(changed) } else { step_to(changed) }
  @is_dragging = true
  playback.finish()
}

pub fn let_go() {
  if @is_dragging { playback.unfold_soon() }
  @is_dragging = false
}

// Makes a change that takes just one click or key.
pub fn revise(change: fn(edit Courtship)) {
  drag(change)
  let_go()
}

pub fn go_back() {
  var version = present()
  if @history.undo(edit version) { restore(version) }
}

pub fn go_forward() {
  var version = present()
  if @history.redo(edit version) { restore(version) }
}

fn present() -> Version {
  Version { courtship: @courtship, title: @title, framed: @framed, links_opened: @links_opened }
}

fn restore(version: Version) {
  @courtship = version.courtship
  if version.links_opened != @links_opened {
    @title = version.title
    @framed = version.framed
  }

  @links_opened = version.links_opened
  @is_dragging = false
  playback.finish()
}

pub fn rename(typed: Str) { @title = typed }

pub fn show(view: View) {
  @framed.view = view
  if view == :print { playback.finish() }
}

pub fn choose_paper(paper: Paper) { @framed.change_paper(paper) }

pub fn choose_units(units: Units) { @framed.units = units }

pub fn choose_width(steps: Int) { @framed.change_width(steps) }
