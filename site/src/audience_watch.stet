// Notices when an announcement's audience changes under a revision that hasn't been saved. A form
// does that by itself only while it's open, since its draft keeps just the fields that were edited.
import drafts
import json { Json }
import storage
import ../../src/audience { Audience }

type Record = nothing | begun_for(Audience) | changed

Record is Json

// A revision has been begun if any tab has a draft of it, or this one has its note. The record is
// the announcement's and not a draft's, since a draft gets a new id when it moves to another tab.
pub helper audience_watch(id: Str, audience: Audience, has_note: Bool) {
  live kept = storage.slot("audience of revision {id}", Record.nothing)
  live unsaved = drafts.all.filter(draft => draft.path == "/publishing/{id}/revise")
  live is_begun = has_note or not @unsaved.is_empty()
  var was_begun = @is_begun

  // A draft that has no record counts as changed.
  pub live has_changed = @is_begun and @kept.value != :begun_for(audience)

  // A note that the page puts back looks like typing, so it can't replace a record.
  live is_just_typed = if @unsaved.is_empty() {
    @kept.value == :nothing
  } else {
    @unsaved.all(draft => draft.status == :editing and draft.has_new_edits)
  }

  task keep_record {
    restart on @is_begun, audience

    if @is_begun and not @was_begun and @is_just_typed {
      @kept.set(:begun_for(audience))
    } else if @has_changed and @kept.value != :nothing {
      @kept.set(:changed)
    }

    @was_begun = @is_begun
  }

  // For when the author has been told.
  pub fn accept() { @kept.set(:begun_for(audience)) }

  // For when the form has been saved or emptied. Any other draft still needs the record.
  pub fn finish() {
    if not @unsaved.any(draft => draft.can_continue) { @kept.set(:nothing) }
  }
}
