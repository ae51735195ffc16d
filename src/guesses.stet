// What speaks for a new page as an old page's successor, and whether that's convincing.
import ./addresses { Address }

pub const wording_points = 100
pub const name_points = 30
pub const neighbor_points = 30
pub const convincing_score = 50
pub const convincing_lead = 8
const convincing_wording = 10

pub type Points = Int where 0 <= it <= 100

pub data Evidence {
  wording: Points,
  name: Points,  // For the title and the words in the address.
  neighbors: Points = 0,

  // Whether the new page is the old page's copy, which is the only new page with its title, text
  // and last name.
  is_copy: Bool = false,
}

// An old page's best candidate.
pub data Guess {
  target: Address,
  evidence: Evidence,
  runner_up: Int,              // The score of the next best candidate.
  is_misnamed: Bool = false,   // The old page has only a name to go by, and the target has another.
  is_lookalike: Bool = false,  // The old page only resembles the target through another old page.
}

pub table Doubt | reason: Str {
  weak          | "too little in common"
  ambiguous     | "another page fits as well"
  lookalike     | "only resembles another old page"
  misnamed      | "no text, and another name"
}

pub fn points(share: F64, most: Points) -> Points {
  (share * F64(most)).round().to_int(0, 100) else panic("a share is from 0 to 1")
}

pub fn Evidence.score(self) -> Int { @wording + @name + @neighbors }

// Returns none if the guess is convincing.
pub fn Guess.doubt(self) -> Doubt? {
  // These are the numbers that README.md promises.
  spec total = @evidence.wording + @evidence.name + @evidence.neighbors
  claim (result is none)
    == (@evidence.is_copy
      or (total >= 50
        and @evidence.wording >= 10
        and total - @runner_up >= 8
        and not @is_lookalike
        and not @is_misnamed))

  if @evidence.is_copy { return none }

  score = @evidence.score()
  if score < convincing_score or @evidence.wording < convincing_wording { return :weak }
  if @runner_up > score - convincing_lead { return :ambiguous }
  if @is_lookalike { return :lookalike }
  if @is_misnamed { return :misnamed }
  none
}
