// How an evening ends. The partner finally speaks, and `gap` is how far apart the couple stand, in
// centimeters.
import ./evening { perfect_score }

pub table Ending | least_score: Int | title: Str           | last_word: Str          | gap: F64 {
  frosty         | 0                | "Separate rooms"     | "I'll take the sofa."   | 290.0
  civil          | 160              | "An uneasy truce"    | "Good night, then."     | 190.0
  thawing        | 340              | "On speaking terms"  | "Do you want some tea?" | 120.0
  reconciled     | 520              | "All is forgiven"    | "I'm sorry too."        | 68.0
  devoted        | perfect_score    | "Structurally sound" | "Don't let go."         | 56.0
}

pub fn ending_for(score: Int) -> Ending {
  Ending.all.last_where(ending => ending.least_score <= score) else panic("no score is negative")
}

pub fn Ending.is_holding_hands(self) -> Bool { self is :reconciled | :devoted }

expect [0, 159, 160, 339, 340, 519, 520, 660, 700].map(ending_for)
  == [:frosty, :frosty, :civil, :civil, :thawing, :thawing, :reconciled, :reconciled, :devoted]
