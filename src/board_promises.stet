// What a counter can rely on, whatever has happened to the board. These follow from Board's claims.
part of boards

// If a watched topic is built, by any chain of formulas, on a base topic that has no fresh figure,
// it shows no rate.
pub proof fn no_rate_outlives_its_figure(board: Board, path: [Int]) {
  require board.plan.book.is_chain(path), path.size >= 1
  require board.plan.is_needed[path[0]]
  require board.plan.book.topics[path[path.size - 1]].definition is :base(_, _)
  require board.figures[path[path.size - 1]] is none
  claim board.readings[path[0]] is :withdrawn(_)

  no_rate_is_built_on_a_withdrawn_topic(board, path)
}

// That goes for a suspect topic too, and for any other reason.
pub proof fn no_rate_is_built_on_a_withdrawn_topic(board: Board, path: [Int]) {
  require board.plan.book.is_chain(path), path.size >= 1
  require board.readings[path[path.size - 1]] is :withdrawn(_)
  claim board.readings[path[0]] is :withdrawn(_)
  decreases path.size

  if path.size > 1 {
    topic = board.plan.book.topics[path[0]]
    prove any input in topic.inputs { input == path[1] }
    no_rate_is_built_on_a_withdrawn_topic(board, path[1..])
    prove readings_at(topic.inputs, board.readings).any(input => input is :withdrawn(_))
  }
}

pub proof fn no_rate_is_outside_its_range(board: Board) {
  claim every at, topic in board.plan.book.topics {
    if board.readings[at] is :rate(rate) and topic.limit is some(limit) {
      limit.low <= rate <= limit.high
    }
  }
}

// A suspect topic has failed its own limit, or has a suspect input. Inputs come earlier in the
// book, so following them always ends at a topic that has failed its own.
pub proof fn nothing_is_suspect_without_cause(board: Board, at: Int) {
  require 0 <= at < board.readings.size, board.readings[at] is :withdrawn(:suspect)

  spec topic = board.plan.book.topics[at]
  spec inputs = readings_at(topic.inputs, board.readings)
  claim match topic.definition {
    :base(_, _) => board.figures[at] is some(figure)
      and not limits.passes(topic.limit, figure.amount, board.levels[at])
    :fixed(amount) => not limits.is_in_range(topic.limit, amount)
    :derived(formula) => inputs.any(input => input is :withdrawn(:suspect)) or any rate: Amount {
      formula.gives(inputs, :rate(rate)) and not limits.is_in_range(topic.limit, rate)
    }
  }
}

// A reading depends only on the book, and the present figures and levels. Two boards that have the
// same ones show the same rate, or the same reason for withdrawing it, whichever ticks and watchers
// came before. So no old value is left in it.
pub proof fn history_leaves_no_trace(first: Board, second: Board, at: Int) {
  require identical(first.plan.book, second.plan.book), first.figures == second.figures
  require first.levels == second.levels
  require 0 <= at < first.figures.size, first.plan.is_needed[at], second.plan.is_needed[at]
  claim second.readings[at] == first.readings[at]
  decreases at

  topic = first.plan.book.topics[at]
  if topic.definition is :derived(formula) {
    inputs = readings_at(topic.inputs, first.readings)
    prove every input in topic.inputs { second.readings[input] == first.readings[input] } by {
      history_leaves_no_trace(first, second, input)
    }

    prove every one: Reading {
      every other: Reading {
        if formula.gives(inputs, one) and formula.gives(inputs, other) { one == other }
      }
    } by {
      formulas.has_one_reading(formula, inputs, one, other)
    }
  }
}
