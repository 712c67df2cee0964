// What a counter can rely on, whatever has happened to the board. These follow from Board's claims.
part of boards

// If a watched topic is built, by any chain of formulas, on a base topic that has no fresh figure,
// it shows no rate.
pub proof fn no_rate_outlives_its_figure(board: Board, path: [Int]) {
  require board.plan.book.is_chain(path), path.size >= 1
  require board.plan.is_needed[path[0]]
  require board.plan.book.topics[path[path.size - 1]].definition is :base(_, _)
  require board.figures[path[path.size - 1]] is none
  claim board.readings[path[0]] is :withdrawn(_)
  decreases path.size

  if path.size > 1 {
    topic = board.plan.book.topics[path[0]]
    prove any input in topic.inputs { input == path[1] }
    no_rate_outlives_its_figure(board, path[1..])
    prove readings_at(topic.inputs, board.readings).any(input => input is :withdrawn(_))
  }
}

// A reading depends only on the book, and the present figures and levels. Two boards that have the
// same ones show the same rate, or the same reason for withdrawing it, whichever ticks and watchers
// came before. So no old value is left in it.
pub proof fn history_leaves_no_trace(first: Board, second: Board, at: Int) {
  require identical(first.plan.book, second.plan.book), first.figures == second.figures
  require first.levels == second.levels
  require 0 <= at < first.figures.size, first.plan.is_needed[at], second.plan.is_needed[at]
  claim second.readings[at] == first.readings[at]
  decreases at

  topic = first.plan.book.topics[at]
  if topic.definition is :derived(formula) {
    inputs = readings_at(topic.inputs, first.readings)
    prove every input in topic.inputs { second.readings[input] == first.readings[input] } by {
      history_leaves_no_trace(first, second, input)
    }

    formulas.has_one_reading(formula, inputs, first.readings[at], second.readings[at])
  }
}
