// Which topics have to be calculated, given those that someone is watching.
import ./books { Book }
import ./names { Name }

// `watched` may have names that aren't in the book, since the office can drop a watched topic.
// It may be as long as the book, so one plan shares it with the next.
pub type Plan {
  pub readonly book: Frozen<Book>,
  pub readonly watched: Frozen<List<Name>>,
  pub readonly is_needed: List<Bool>,  // By position in the book.
}
  claim @is_needed.size == @book.topics.size

  // What's watched is needed, and so is all that it's built on.
  claim every at, topic in @book.topics {
    if @watched.has(topic.name) { @is_needed[at] }
  }
  claim every at, topic in @book.topics {
    if @is_needed[at] {
      every input in topic.inputs { @is_needed[input] }
    }
  }

  // Nothing else is.
  claim every at, topic in @book.topics {
    if @is_needed[at] {
      @watched.has(topic.name) or has_needed_user(@book, @is_needed, at)
    }
  }

spec fn has_needed_user(book: Book, is_needed: [Bool], at: Int) -> Bool {
  any user, topic in book.topics {
    user > at and is_needed.get(user) == true and any input in topic.inputs { input == at }
  }
}

pub fn Plan.new(take book: Frozen<Book>, take watched: Frozen<List<Name>>) -> Plan {
  claim identical(result.book, book) and identical(result.watched, watched)
  claim if watched.is_empty() {
    every is_needed in result.is_needed { not is_needed }
  }

  var is_needed = List.filled(book.topics.size, false)
  for i, name in watched {
    invariant is_needed.size == book.topics.size
      and every at, topic in book.topics { is_needed[at] == watched[..i].has(topic.name) }

    if book.position(name) is some(at) { is_needed[at] = true }
  }

  // A topic's users all come after it, so going backward settles them first.
  for at, topic in reverse book.topics {
    invariant every done, user in book.topics {
      if done >= at and is_needed[done] {
        every input in user.inputs { is_needed[input] }
      }
    }

    if is_needed[at] {
      spec before = is_needed
      for i, input in topic.inputs {
        invariant is_needed.size == before.size and every other, was_needed in before {
          is_needed[other] == (was_needed or any done in 0..i { topic.inputs[done] == other })
        }

        is_needed[input] = true
      }
    }
  }

  Plan { book, watched, is_needed }
}
