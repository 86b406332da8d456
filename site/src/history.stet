// The steps that Undo and Redo go through, on the open lane.
import extra/undo
import ./rules/lanes { Layout }

// What a step changes. Only a trestle's can keep the run, and the same goes for undoing it. Two
// layouts don't show which it was, since starting over may move just one trestle too.
pub type Part = trestle | roller | whole

// A layout, and what was changed to get to it.
data Version { layout: Layout, last_changed: Part }

var versions = undo.History<Version>.new()

// This is for the layout that's shown, and so for the step that Undo would take back.
var last_changed = Part.whole

pub live can_undo = @versions.can_undo()
pub live can_redo = @versions.can_redo()

pub fn record(part: Part, before: Layout) {
  @versions.record(Version { layout: before, last_changed: @last_changed })
  @last_changed = part
}

pub fn clear() { @versions.clear() }

// These two give the part that the step changes and the layout to show, or none if there's no step.
pub fn go_back(shown: Layout) -> (Part, Layout)? {
  var version = Version { layout: shown, last_changed: @last_changed }
  if not @versions.undo(edit version) { return none }
  undone = @last_changed
  @last_changed = version.last_changed
  (undone, version.layout)
}

pub fn go_forward(shown: Layout) -> (Part, Layout)? {
  var version = Version { layout: shown, last_changed: @last_changed }
  if not @versions.redo(edit version) { return none }
  @last_changed = version.last_changed
  (version.last_changed, version.layout)
}
