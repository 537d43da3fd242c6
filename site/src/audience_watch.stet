// Notices when an announcement's audience changes under a revision that hasn't been saved. A form
// does that by itself only while it's open, since its draft keeps just the fields that were edited.
import drafts
import json { Json }
import storage
import ../../src/audience { Audience }

// What the device knows of the audience that a revision was begun for. It becomes `changed` once
// the editor has shown another. Comparing audiences would miss a change that's then undone, though
// the author may have written for the one that they saw meanwhile.
type Record = nothing | begun_for(Audience) | changed

Record is Json

// The record is the announcement's and not a draft's, since a draft gets a new id when it moves to
// another tab.
pub helper audience_watch(id: Str, audience: Audience) {
  live kept = storage.slot("audience of revision {id}", Record.nothing)

  // ## While the revision is written

  // It has been begun if any tab has a draft of it, or this one has its note, which no draft holds.
  var has_note = false
  live unsaved = drafts.all.filter(draft => draft.path == "/publishing/{id}/revise")
  live is_begun = @has_note or not @unsaved.is_empty()
  var was_begun = @is_begun

  // A draft that has no record counts as changed.
  live has_changed = @is_begun and @kept.value != :begun_for(audience)

  // A note that the page puts back looks like typing, so it can't replace a record.
  live is_just_typed = if @unsaved.is_empty() {
    @kept.value == :nothing
  } else {
    @unsaved.all(draft => draft.status == :editing and draft.has_new_edits)
  }

  pub fn follow_note(note: Str) { @has_note = not note.is_blank() }

  task keep_record {
    restart on @is_begun, audience

    if @is_begun and not @was_begun and @is_just_typed {
      @kept.set(:begun_for(audience))
    } else if @has_changed and @kept.value != :nothing {
      @kept.set(:changed)
    }

    @was_begun = @is_begun
  }

  // ## When it's sent or dropped

  // Whether the latest press found the audience changed.
  pub var is_warning = false

  // Warns of each change once, so the next press goes through.
  pub fn warn_if_changed() {
    @is_warning = @has_changed
    if @is_warning { mark_as_told() }
  }

  pub fn mark_as_told() { @kept.set(:begun_for(audience)) }

  // For when the form has been saved or emptied. Any other draft still needs the record.
  pub fn forget_revision() {
    @has_note = false
    @is_warning = false
    if not @unsaved.any(draft => draft.can_continue) { @kept.set(:nothing) }
  }
}
