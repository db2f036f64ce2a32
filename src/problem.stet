// Something in the input that can't be printed, in words for the operator.
pub data Problem { message: Text }

pub fn Problem.on_line(self, line: Int) -> Problem {
  Problem { message: "layout line {line}: {@message}" }
}
