// The yes-or-no questions that services' conditions are about.

// A form shows the message that follows each `where`.
pub type Prompt = Text
  where not it.is_blank() and it.char_count() <= 200, "Enter a question of up to 200 characters."

// The words that finish "For guests who…", such as "have photo ID".
pub type Phrase = Text
  where not it.is_blank() and it.char_count() <= 80, "Finish the sentence in up to 80 characters."

// `if_yes` and `if_no` describe the guests who give each answer.
pub data Wording { prompt: Prompt, if_yes: Phrase, if_no: Phrase, is_sensitive: Bool = false }

pub data Question { key id: Text, wording: Wording }
