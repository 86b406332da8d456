// Decides when the open lane's layout is saved.
//
// Every change is saved, and so is whatever Undo or Redo shows. But a link mustn't cost you your
// own rails. So its layout isn't saved until you change it, and yours is then set aside first.
import widgets/toasts
import ./rules/lanes { Lane, Layout }
import ./saved

type Link =
  // There's no link, or it has been dealt with.
  | absent
  // Nothing has been changed since it was opened. Undo and Redo can show it, but don't save it.
  | unchanged(Layout)
  // It has been changed, and nothing has yet been saved over your own layout. That lasts beyond the
  // change only if it happened to turn the link's layout into yours.
  | changed

// The notebook's layout for the open lane, when this tab last read or wrote it.
var kept = saved.notebook.layout(saved.notebook.open)
var link = Link.absent

// Gives the lane's saved layout, and forgets any link.
pub fn load(lane: Lane) -> Layout {
  (@kept, @link) = (saved.notebook.layout(lane), :absent)
  @kept
}

// Whether another tab has saved a different layout on this lane.
pub fn is_out_of_date(lane: Lane) -> Bool { saved.notebook.layout(lane) != @kept }

pub fn borrow(linked: Layout) { @link = :unchanged(linked) }
pub fn is_borrowed(layout: Layout) -> Bool { @link == :unchanged(layout) }

// Saves a change. After Undo of a link, it's a change to your own layout, and the link is gone.
pub fn keep_change(lane: Lane, before: Layout, after: Layout) {
  if @link is :unchanged(_) {
    @link = if is_borrowed(before) { :changed } else { :absent }
  }

  keep(lane, after)
}

// Saves the layout that's now shown, unless it's an unchanged link's.
pub fn keep(lane: Lane, layout: Layout) {
  if layout == @kept or is_borrowed(layout) { return }
  if @link == :changed {
    set_own_aside(lane)
    @link = :absent
  }

  saved.keep_layout(lane, layout)
  @kept = layout
}

// A lane as it's found needs no keeping, since starting over brings that back.
fn set_own_aside(lane: Lane) {
  if @kept == lane.plan().start { return }
  saved.set_aside(lane)
  toasts.show("Your own rails are set aside. The swap button brings them back.")
}
