// The backup of the saved game, which a killed browser doesn't lose. It's two files that hold the
// same text: the backup itself, and its second copy.
//
// A tab that still has an older page spoils the backup, even if nobody touches it. One from before
// there was weather strips the weather and the marks, and one from before there was hail puts back
// the last game that it could read. Neither knows of the second copy.
//
// The files hold the answer, so only game.stet may use this module (package.stet). Each function
// that writes returns false if the browser refuses.
import browser
import json
import ./rules/journal { Journal }
import ./rules/stored_copy { StoredCopy }

const backup_key = "journal"
const second_key = "journal.hail"

// The page from before there was hail keeps its own second copy here.
const older_second_key = "journal.weather"

pub data BackupFiles { backup: StoredCopy, second: StoredCopy }

pub fn read_files() -> BackupFiles {
  (backup, second) = await all(() => await read_file(backup_key), () => await read_second_copy())
  BackupFiles { backup, second }
}

// Has both files hold the latest game, if there is one. A file that the browser refused to read may
// be ahead of that, so then nothing is written.
pub fn update(found: BackupFiles, latest: Journal?) -> Bool {
  if found.backup is :refused or found.second is :refused { return false }
  journal = latest else return true
  if journal == found.backup.journal() and journal == found.second.journal() { return true }
  await keep_unread_text(found.backup) and await write_both(json.encode(journal))
}

pub fn clear() -> Bool {
  is_cleared = await write_both(none)
  await write_file(older_second_key, none) and is_cleared
}

// An older page clears the save and the backup, and leaves the second copy behind.
pub fn clear_leftover(second: StoredCopy) -> Bool {
  match second {
    :refused => false
    :missing => true
    :damaged(_) | :sound(_) => await clear()
  }
}

fn keep_unread_text(backup: StoredCopy) -> Bool {
  :damaged(text) = backup else return true
  text.is_empty() or await write_file("{backup_key}.unread", text)
}

// The second copy goes first, so that it's never from an earlier game than the backup.
fn write_both(text: Str?) -> Bool {
  is_copied = await write_file(second_key, text)
  await write_file(backup_key, text) and is_copied
}

fn read_second_copy() -> StoredCopy {
  found = await read_file(second_key)
  if found is :missing { await read_file(older_second_key) } else { found }
}

// A file that's listed but can't be read is damaged, and counts as empty.
fn read_file(name: Str) -> StoredCopy {
  match await Storage.get_file(name) {
    // If the file on disk is shorter than it's listed as, Chromium may never answer `Files` or
    // `file.text()`. A Response reads it as a stream, which does end.
    :found(file) => StoredCopy(await Response(file).text() catch _ { "" })
    :missing => :missing
    :failed(_) => :refused
  }
}

fn write_file(name: Str, text: Str?) -> Bool {
  await Storage.set_file(name, text.map(contents => Files.from_bytes(name, "text/plain", contents)))
}
