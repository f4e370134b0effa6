// The changes to the season that can still be undone.
import widgets/toasts
import ./books

// Changes that came in quick succession, oldest first, each with its notice.
var undoable: List<(Text, books.Change)> = []

// Only the latest change can be undone, so only it is offered. Undoing it offers the one before.
pub action offer(notice: Text, change: books.Change) {
  restart if running

  @undoable.push((notice, change))
  while @undoable.last() is some((latest_notice, latest)) {
    if not await toasts.show_with_button(latest_notice, "Undo") { break }
    if not books.undo(latest) {
      toasts.show("That can't be undone, since the jobs have changed again.", kind: :warning)
      break
    }

    _ = @undoable.pop()

    // The next button is in the same place, and mustn't catch the second half of a double click.
    await sleep(500ms)
  }

  @undoable = []
}
