// The figures that an analyst can be asked for.
import ./market { Figure }
import ./range { Range }
import ./tail { Question, Tail }
import ./truth { Truth }

pub type Missing = listed(Figure) | others(tail: Tail, question: Question)

// Returns the range that its answer is in.
pub fn Missing.sales(self) -> Range {
  match self {
    :listed(figure) => figure.sales
    :others(tail, question) => tail.range_of(question)
  }
}

pub spec fn Missing.true_answer(self, truth: Truth) -> Int {
  match self {
    :listed(figure) => truth.of(figure)
    :others(tail, question) => truth.unlisted().answer(question, tail.segment)
  }
}

// In a full tie, the lowest comes first. Listed firms all have the same, and then come the others.
pub fn Missing.tie_order(self, tails: [Tail]) -> (Int, Int) {
  match self {
    :listed(_) => (0, 0)
    :others(tail, question) => (1 + (tails.find(tail) else panic("it's the case's")), Int(question))
  }
}
