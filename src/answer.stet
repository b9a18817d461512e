// What the player has typed at "Which garden?"

pub const max_digits = 3

pub type Answer { pub readonly digits: Text = "", pub readonly follows_refusal: Bool = false }

pub fn Answer.new(follows_refusal: Bool = false) -> Answer { Answer { follows_refusal } }

// Ignores all but a digit that there's room for.
pub fn Answer.add(edit self, typed: Char) {
  if typed.is_digit() and @digits.size < max_digits {
    @digits.push_char(typed)
    @follows_refusal = false
  }
}

pub fn Answer.backspace(edit self) {
  _ = @digits.pop()
  @follows_refusal = false
}

// It's none if nothing has been typed.
pub fn Answer.number(self) -> Int? { @digits.to_int() }
