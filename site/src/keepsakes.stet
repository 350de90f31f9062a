// What the page remembers from one visit to the next. It's in local storage, which every tab can
// read at once. But a killed browser can lose a minute of that, so the evening and the best score
// are each backed up in a file, which is on disk in a moment.
import browser
import json { Json }
import storage
import ./game/bookmark { Bookmark }
import ./game/evening { Evening }

data Keepsakes { best_score: Int = 0, is_muted: Bool = false, is_slow: Bool = false }
Keepsakes is Json

live kept = storage.slot("keepsakes", Keepsakes {})

pub live best_score = @kept.value.best_score
pub live is_muted = @kept.value.is_muted
pub live is_slow = @kept.value.is_slow

pub fn note_score(evening: Evening) {
  proved require evening.is_complete()

  score = evening.score()
  @kept.change(it => it.best_score = max(it.best_score, score))
  back_up_best_score()
}

// A tab that was frozen doesn't hear of what another has saved.
pub fn read_again() { @kept.read_again() }

pub fn toggle_muted() { @kept.change(it => it.is_muted = not it.is_muted) }

pub fn toggle_slow() { @kept.change(it => it.is_slow = not it.is_slow) }

// The evening last played isn't in a slot, since an open tab doesn't follow every other's play.
const evening_key = "evening"

pub fn kept_evening() -> Bookmark? {
  json.try_decode<Bookmark>(try Storage.get(:local, evening_key))
}

// If the browser refuses, what was kept before has to go, or a reload could undo a release.
pub fn keep_evening(bookmark: Bookmark) {
  if Storage.set(:local, evening_key, json.encode(bookmark)) { return }
  _ = Storage.set(:local, evening_key, none)
}

// Each backup is stamped later than the one before, and local storage has the stamp too. That tells
// which is behind: local storage after a kill, or the file if its tab closed before it was written.
pub data Backup { stamp: Int = 0, evening: Bookmark? = none }
pub Backup is Json { is_saved = true }

const stamp_key = "evening-stamp"
const best_score_key = "best-score"

fn kept_stamp() -> Int { Storage.get(:local, stamp_key)?.to_int() else 0 }

pub action back_up_evening() {
  overlap if running

  stamp = max(Clock.now().ms(), kept_stamp().checked_add(1) else 0)
  _ = Storage.set(:local, stamp_key, "{stamp}")
  await write_file(evening_key, json.encode(Backup { stamp, evening: kept_evening() }))
}

// Puts back what a kill has taken. It returns the evening's backup, or none if that can't be read.
pub fn recover() -> Backup? {
  backup = json.try_decode<Backup>(try await read_file(evening_key)) else Backup {}
  await settle_best_score()
  if backup.stamp > kept_stamp() { put_back(backup) }
  backup
}

fn put_back(backup: Backup) {
  if backup.evening is some(bookmark) {
    keep_evening(bookmark)
  } else {
    _ = Storage.set(:local, evening_key, none)
  }

  _ = Storage.set(:local, stamp_key, "{backup.stamp}")
}

action back_up_best_score() {
  queue if running

  await settle_best_score()
}

// Whichever of the best score and its backup is lower gets the other's value.
fn settle_best_score() {
  text = await read_file(best_score_key) else return
  backed_up = text.to_int() else 0
  if backed_up > @best_score {
    @kept.change(it => it.best_score = max(it.best_score, backed_up))
  } else if backed_up < @best_score {
    await write_file(best_score_key, "{@best_score}")
  }
}

// A file that's missing or damaged is empty. It's none if the browser refuses to read it.
fn read_file(key: Str) -> Text? {
  match await Storage.get_file(key) {
    :found(file) => await Files.read_text(file) else ""
    :missing => ""
    :failed(_) => none
  }
}

// If the browser refuses, there's still local storage.
fn write_file(key: Str, text: Str) { _ = await Storage.set_file(key, File([text], key)) }
