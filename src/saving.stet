// The commands that save, and what they tell the user. s asks for a review, and y approves it.
import io
import ./app { App, Notice }
import ./display
import ./review { Review }
import ./storage { Paths, Refusal }

// Opens the first conflict, or else the review. The files are read again first, so that it's of
// what's there now.
pub fn start(edit app: App, paths: Paths) {
  app.mode = :browsing
  _ = storage.refresh(edit app.draft, paths) catch e {
    app.notice = :warning(match e {
      Refusal(refusal) => refusal_text(refusal)
      io.Error(cause) => "Can't read {cause.unquoted()}."
    })

    // One of the files may have been read.
    return app.update_results()
  }

  app.update_results()
  if app.draft.first_conflict() is some(conflict) {
    app.mode = :settling(conflict)
  } else if app.draft.edit_count() == 0 {
    app.notice = :news("There's nothing to save.")
  } else {
    app.mode = :reviewing(Frozen.of(Review.new(app.draft)))
  }
}

pub fn approve(edit app: App, approved: Review, paths: Paths) {
  app.notice = save(edit app, approved, paths)
  app.mode = :browsing
  app.update_results()
}

fn save(edit app: App, approved: Review, paths: Paths) -> Notice {
  // A plain "Saved." means that the save succeeded, and that no edit is hidden.
  claim (result is :news(_)) == (storage.save returned _ and approved.hidden.is_empty())

  storage.save(edit app.draft, approved, paths) catch e {
    return :warning(match e {
      :changed_on_disk(file) =>
        "Not saved: the {file.name} file has changed. Press s to review again."
      :refused(refusal) => "Not saved. {refusal_text(refusal)}"
      :would_be_refused(file) =>
        "Not saved: the {file.name} file would begin with a UTF-16 byte order mark."
      :failed(cause) => failure_text(cause)
      :failed_after_project(cause) =>
        "Saved the project file, but not the user file. {failure_text(cause)}"
    })
  }

  if approved.hidden.is_empty() { return :news("Saved.") }
  keys = approved.hidden.map(each => each.setting.key).join(", ")
  :warning("Saved, but {display.hidden_edits_text(approved.hidden.size)}: {keys}.")
}

fn failure_text(cause: io.Error) -> Text {
  if cause.reason is :missing { return "Make the folder for {cause.path}, and save again." }
  "The save stopped at {cause.unquoted()}. Unsaved edits are still here."
}

fn refusal_text(refusal: Refusal) -> Text { "Can't read {refusal.path}: {refusal.flaw.message()}." }
