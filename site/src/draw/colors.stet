// The colors that several drawings share.
import ../rules/verdicts { Outcome }

pub const brass = "#d9a94e"
pub const dark_brass = "#8a6524"
pub const iron = "#1b1f23"
pub const steel = "#c5ced4"
pub const paper = "#fbf5e4"
pub const ink = "#1c2150"
pub const alarm = "#b3261e"

// A round bar, lit from the left.
pub const brass_bar: [Str] = ["#9a7228", "#f3d58a", "#c4933c", "#6f4f19"]
pub const iron_bar: [Str] = ["#23282d", "#69737c", "#363d44", "#171a1d"]

// These are for paper.
pub const ground = "#ec7620"
pub const other_ink = "#0b7f94"
pub const other_ink_band = "#aee8eed0"
pub const background = "#d5d0c8"
pub const widest_background = "#a625c4"
pub const lead_in = "#a9cbe8"
pub const success = "#1d7442"
pub const blueprint = "#1878c8"
pub const pencil = "#73684f"
pub const ruling = "#e3d8b9"

pub table of_outcome(outcome: Outcome) -> Str {
  :quake_caught => success
  :false_alarm  => "#96610a"
  :missed       => alarm
  :ignored      => pencil
}
