// When the message about a failed save comes and goes.
import ./bookmark
import ./draft
import ./messages
import ./progress
import ./sound

live is_unsaved = progress.is_unsaved or bookmark.is_unsaved or draft.is_unsaved or sound.is_unsaved

// It comes when something is first left unsaved, and goes once everything is saved. If the player
// dismisses it meanwhile, it comes back for each chamber or best, but not for a step or an edit.
task tell_of_failed_saves {
  restart on @is_unsaved, progress.loss_count

  if @is_unsaved { messages.show(:failed_save) } else { messages.dismiss(:failed_save) }
}
