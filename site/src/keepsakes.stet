// What the page remembers from one visit to the next.
import json { Json }
import storage

data Keepsakes { best_score: Int = 0 }
Keepsakes is Json

live kept = storage.slot("keepsakes", Keepsakes {})

pub live best_score = @kept.value.best_score

pub fn note_score(score: Int) { @kept.change(it => it.best_score = max(it.best_score, score)) }
