// The best score, which is among the keepsakes, and its backup.
import /site/src/game/evening { Evening }
import ./backup_files
import ./keepsakes

const backup_name = "best-score"

pub fn count(evening: Evening) {
  proved require evening.is_complete()

  keepsakes.raise_best_score(evening.score())
  back_up()
}

action back_up() {
  queue if running

  await settle_with_backup()
}

// Whichever of the best score and its backup is lower gets the other's value.
pub fn settle_with_backup() {
  text = await backup_files.read_text(backup_name) else return
  backed_up = text.to_int() else 0
  if backed_up > keepsakes.best_score {
    keepsakes.raise_best_score(backed_up)
  } else if backed_up < keepsakes.best_score {
    await backup_files.write_text(backup_name, "{keepsakes.best_score}")
  }
}
