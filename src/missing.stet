// The figures that an analyst can be asked for.
import big { Integer }
import ./market { Figure }
import ./range { Range }
import ./tail { Question, Tail }
import ./truth { Truth }

pub type Missing =
  | listed(Figure)
  | others(tail: Tail, question: Question)
  | each_of(Tail)  // what every one of a tail's owners sells

pub fn Missing.segment(self) -> Str {
  match self {
    :listed(figure) => figure.segment
    :others(tail, _) | :each_of(tail) => tail.segment
  }
}

// Returns the range that its answer is in.
pub fn Missing.sales(self) -> Range {
  match self {
    :listed(figure) => figure.sales
    :others(tail, question) => tail.range_of(question)
    :each_of(tail) => Range { ..tail.range_of(:largest), low: Integer.from_int(0) }
  }
}

pub spec fn Missing.true_answer(self, truth: Truth) -> Int {
  match self {
    :listed(figure) => truth.of(figure)
    :others(tail, question) => truth.unlisted().answer(question, tail.segment)

    // They're all in a range from zero just when the largest is.
    :each_of(tail) => truth.unlisted().largest_in(tail.segment)
  }
}
