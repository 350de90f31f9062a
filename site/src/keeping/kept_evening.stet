// The evening last played, and its backup. It's in local storage, which every tab can read at once,
// but not in a slot, since an open tab doesn't follow every other's play.
import browser
import json { Json }
import /site/src/game/bookmark { Bookmark }
import ./backup_files

// These are in local storage.
const bookmark_key = "evening"
const stamp_key = "evening-stamp"

// This is a file, which holds a Backup.
const backup_name = "evening"

// Each backup is stamped later than the one before, and local storage has the stamp too. That tells
// which is behind: local storage after a kill, or the file if its tab closed before it was written.
data Backup { stamp: Int = 0, evening: Bookmark? = none }
Backup is Json { is_saved = true }

var has_read_backup = false

pub fn load() -> Bookmark? {
  json.try_decode<Bookmark>(try Storage.get(:local, bookmark_key))
}

pub fn keep(bookmark: Bookmark) {
  store(bookmark)
  back_up()
}

// A backup that couldn't be read may still be there, and an evening that nobody has played yet
// mustn't take its place.
pub fn keep_unplayed(bookmark: Bookmark) {
  store(bookmark)
  if @has_read_backup { back_up() }
}

// Whichever of the kept evening and its backup is behind gets the other's value.
pub fn settle_with_backup() {
  text = await backup_files.read_text(backup_name) else return
  @has_read_backup = true
  backup = json.try_decode<Backup>(text) else Backup {}
  if backup.stamp > stored_stamp() { put_back(backup) }
  if backup.evening != load() { back_up() }
}

fn put_back(backup: Backup) {
  if backup.evening is some(bookmark) { store(bookmark) } else { forget() }
  store_stamp(backup.stamp)
}

action back_up() {
  overlap if running

  stamp = max(Clock.now().ms(), stored_stamp().checked_add(1) else 0)
  store_stamp(stamp)
  await backup_files.write_text(backup_name, json.encode(Backup { stamp, evening: load() }))
}

// If the browser refuses, what was kept before has to go, or a reload could undo a release.
fn store(bookmark: Bookmark) {
  if not Storage.set(:local, bookmark_key, json.encode(bookmark)) { forget() }
}

fn forget() { _ = Storage.set(:local, bookmark_key, none) }

fn stored_stamp() -> Int { Storage.get(:local, stamp_key)?.to_int() else 0 }

fn store_stamp(stamp: Int) { _ = Storage.set(:local, stamp_key, "{stamp}") }
