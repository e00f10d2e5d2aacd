// What's kept from one sitting to the next, and how it's written down.
import json { Json }
import ./line { Layout }

// There are no earnings here. They're worked out from the best lines, so a file can't overstate
// them.
pub data Progress { day: Size, days: List<DayProgress> }
pub data DayProgress { line: Layout, best_line: Layout? }

pub Progress is Json { is_saved = true }

// Why a game can't be resumed from what a file holds.
pub table Flaw    | message: Str {
  empty           | "it's empty"
  cut_short       | "it's cut short or damaged"
  not_a_save      | "it isn't a saved game"
  impossible_day  | "its days aren't the game's"
  impossible_line | "it has a line that no player could have set out"
  worthless_best  | "it has a best line that earns nothing"
}

// This ends with its closing brace, and no newline, so it can't be read with any of it missing.
pub fn encode(progress: Progress) -> Text { json.encode(progress) }

pub proof fn reads_back(progress: Progress) { claim decode(encode(progress)) == progress }

pub fn decode(contents: [u8]) -> Progress {
  if contents.is_empty() { fail Flaw.empty }
  json.decode_saved<Progress>(contents) catch e {
    // The reader doesn't tell a word that's been cut off from one that's misspelt.
    is_broken = e.cause is :not_json and contents.starts_with("\{")
    fail if is_broken { Flaw.cut_short } else { Flaw.not_a_save }
  }
}
