// What a customer may say about their file, to overrule the guesses.

import ./doubts { Question }
import ./layout/encoding { Encoding }

// Whatever is left out is guessed.
pub data Answers { encoding: Encoding? = none }

// Which of the choices about the whole file were answered.
pub data Answered { encoding: Bool }

pub fn Answers.answered(self) -> Answered { Answered { encoding: @encoding is not none } }

// Whether a question about the whole file has its answer here.
pub fn Answers.ends(self, question: Question) -> Bool {
  match question {
    :encoding => @encoding is not none
    else => false
  }
}
