// The figures that an analyst can be asked for.
import big { Integer }
import ./market { Figure }
import ./range { Range }
import ./tail { Question, Tail }
import ./truth { Truth }

pub type Missing =
  | listed(Figure)
  | others(tail: Tail, question: Question)
  | each_of(Tail)  // what every one of a tail's owners sells

// Returns the range that its answer is in.
pub fn Missing.sales(self) -> Range {
  match self {
    :listed(figure) => figure.sales
    :others(tail, question) => tail.range_of(question)
    :each_of(tail) => Range { ..tail.range_of(:largest), low: Integer.from_int(0) }
  }
}

pub spec fn Missing.true_answer(self, truth: Truth) -> Int {
  match self {
    :listed(figure) => truth.of(figure)
    :others(tail, question) => truth.unlisted().answer(question, tail.segment)

    // They're all in a range from zero just when the largest is.
    :each_of(tail) => truth.unlisted().largest_in(tail.segment)
  }
}

// In a full tie, the lowest comes first. Listed firms all have the same, and then come the others.
// `by_weight` has the same tails, with the weightiest first.
pub fn Missing.tie_order(self, tails: [Tail], by_weight: [Tail]) -> (Int, Int) {
  match self {
    :listed(_) => (0, 0)
    :others(tail, question) => (entry_number(tails, tail), Int(question))
    :each_of(tail) => (tails.size + 1, entry_number(by_weight, tail))
  }
}

// The order in which to ask for each of the others. Equal ones stay in the order of their entries.
pub fn weightiest_first(tails: [Tail]) -> List<Tail> {
  var sorted = copy tails
  sorted.sort_with((a, b) => weight(a).compare(weight(b)) > 0)
  sorted
}

// However a tail is divided, its owners' squares add up to at most its total times its largest.
fn weight(tail: Tail) -> Integer { tail.total.high.mul(tail.range_of(:largest).high) }

fn entry_number(tails: [Tail], tail: Tail) -> Int {
  1 + (tails.find(tail) else panic("it's the case's"))
}
