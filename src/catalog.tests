import ./formulas

test "a board that hasn't followed a DROP can't bring its level back" {
  var saved = Catalog {}
  levels: Map<Name, Amount> = Map.of_pairs([("spot", 90)])
  saved.define("spot", :base("metals", 30))
  followed = saved.revision
  expect saved.set_levels(levels, followed) and saved.saved_levels() == levels

  saved.drop("spot")
  saved.define("spot", :base("metals", 30))
  expect not saved.set_levels(levels, followed) and saved.saved_levels().is_empty()
}

type Letter = a | b | c | d
type Edit = set(Letter, u8) | define(Letter, Letter, Letter) | limit(Letter, u8?) | drop(Letter)

fn Edit.change(self) -> Change {
  match self {
    :set(topic, amount) => :define(topic.name, :fixed(Amount(Int(amount))))
    :define(topic, left, right) => {
      formula = formulas.parse("{left.name} + {right.name} ROUND up TO 1")
      :define(topic.name, :derived(Frozen.of(formula)))
    }
    :limit(topic, high) =>
      :limit(topic.name, high.map(most => Limit { low: 0, high: Amount(Int(most)), jump: none }))
    :drop(topic) => :drop(topic.name)
  }
}

fn topics_by_name(book: Book) -> List<(Name, Definition, Limit?)> {
  book.topics.map(topic => (topic.name, topic.definition, topic.limit)).sorted_by(row => row.0[..])
}

test "a book that follows the catalog has its topics, even if it misses some revisions" (
  steps: List<(Edit, Bool)>,
) {
  var saved = Catalog {}, book = saved.book(), revision = 0
  for (step, is_followed) in steps {
    saved.apply(step.change()) catch _ { continue }
    if is_followed {
      book = saved.book_from(book, revision)
      revision = saved.revision
      expect topics_by_name(book) == topics_by_name(saved.book())
    }
  }
}

test "a footprint goes by the book alone, and only a new topic, formula or limit raises it" (
  steps: List<Edit>,
) {
  var saved = Catalog {}
  for step in steps {
    before = saved.footprint()
    was_defined = step is :set(topic, _) and saved.definitions.has(topic.name)
    had_limit = step is :limit(topic, _) and saved.limits.has(topic.name)
    saved.apply(step.change()) catch _ { continue }
    if was_defined or had_limit or step is :drop(_) | :limit(_, none) {
      expect saved.footprint() <= before
    }

    var restored = Catalog {}
    for topic in saved.book().topics {
      restored.define(topic.name, topic.definition)
      restored.set_limit(topic.name, topic.limit)
    }

    expect restored.footprint() == saved.footprint()
  }
}
