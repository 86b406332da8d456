// Keeps the notebook in the browser.
import storage
import ./rules/lanes { Lane, Layout }
import ./rules/notebook { Notebook }
import ./rules/trial { Trial }
import ./workshop

live slot = storage.slot("uphill-notebook", Notebook {}, on.outside_change: workshop.catch_up())

pub live notebook = @slot.value

pub fn keep_open(lane: Lane) { @slot.change(it => it.open = lane) }
pub fn keep_layout(lane: Lane, layout: Layout) { @slot.change(it => it.keep(lane, layout)) }
pub fn set_aside(lane: Lane) { @slot.change(it => it.set_aside(lane)) }
pub fn swap(lane: Lane) { @slot.change(it => it.swap(lane)) }

pub fn keep_muted(is_muted: Bool) { @slot.change(it => it.is_muted = is_muted) }

pub fn award(lane: Lane, trial: Trial) {
  if @notebook.is_owed(lane, trial) { @slot.change(it => it.award(lane, trial)) }
}
