// The board holds the feeds' latest figures, and the readings that follow from them. Every method
// leaves it fully recalculated, so there's no moment at which it can be read half updated.
part board_promises

import ./amounts { Amount }
import ./books { Book, Topic }
import ./formulas
import ./limits { Doubt }
import ./names { Name }
import ./plans { Plan }
import ./readings { Reading }
import ./rejection { Rejection }

pub data Figure { amount: Amount, arrived_at: MonotonicTime }

// How long the figure can still be used for this topic. It's too old once that's zero.
fn Figure.time_left(self, topic: Topic, now: MonotonicTime) -> Duration {
  :base(_, quiet_after) = topic.definition else panic("only a base topic has a figure")
  Duration.from_seconds(quiet_after) - (now - @arrived_at)
}

// The lists go by position in the book. A base topic's level is its last figure that wasn't
// suspect, and is what a jump is measured from. It's kept while the topic is defined another way.
pub type Board {
  pub readonly plan: Frozen<Plan>,
  pub readonly now: MonotonicTime,
  pub readonly figures: List<Figure?>,
  pub readonly levels: List<Amount?>,
  pub readonly readings: List<Reading>,
  pub readonly calculations: Int = 0,  // How many times a formula has been worked out.
}
  claim @figures.size == @plan.book.topics.size and @readings.size == @figures.size
  claim @levels.size == @figures.size

  // **No old figures.**
  claim every at, topic in @plan.book.topics {
    if @figures[at] is some(figure) { is_fresh(figure, topic, @now) }
  }

  // **A good figure is the level,** whether or not it's watched.
  claim every at, topic in @plan.book.topics {
    @levels[at] == level_after(topic, @figures[at], @levels[at])
  }

  // **One consistent set.** Each reading that's needed follows from the present readings of its
  // inputs, and so in the end from one value of each figure.
  claim every at, topic in @plan.book.topics {
    if @plan.is_needed[at] {
      is_right(topic, @figures[at], @levels[at], @readings, @readings[at])
    } else {
      @readings[at] is :withdrawn(:not_watched)
    }
  }

pub fn Board.new(
  take book: Frozen<Book>,
  now: MonotonicTime,
  levels: Map<Name, Amount> = Map(),
) -> Board {
  claim identical(result.plan.book, old book) and result.plan.watched.is_empty()
  claim result.now == now and every figure in result.figures { figure is none }
  claim every at, topic in result.plan.book.topics { result.levels[at] == levels.get(topic.name) }

  size = book.topics.size
  Board {
    plan: Frozen.of(Plan(book, Frozen.of([]))),
    now,
    figures: List.filled(size, none),
    levels: book.topics.map(topic => levels.get(topic.name)),
    readings: List.filled(size, :withdrawn(:not_watched)),
  }
}

pub fn Board.reading(self, name: Name) -> Reading {
  claim every at, topic in @plan.book.topics {
    if topic.name == name { result == @readings[at] }
  }

  claim if @plan.book.position(name) is none { result is :withdrawn(:undefined) }

  @readings[@plan.book.position(name) else return :withdrawn(:undefined)]
}

pub fn Board.levels_by_name(self) -> Map<Name, Amount> {
  claim every at, topic in @plan.book.topics { result.get(topic.name) == @levels[at] }
  claim every name, _ in result { @plan.book.position(name) is not none }

  var levels = Map<Name, Amount>()
  for at, topic in @plan.book.topics {
    invariant every other, each in @plan.book.topics {
      levels.get(each.name) == if other < at { @levels[other] } else { none }
    }

    if @levels[at] is some(level) { levels[topic.name] = level }
  }

  levels
}

pub data Suspect { name: Name, figure: Amount, doubt: Doubt }

// The base topics that are suspect, whether or not they're watched, in the book's order.
pub fn Board.suspects(self) -> List<Suspect> {
  claim every at, topic in @plan.book.topics {
    if @figures[at] is some(figure) and not limits.passes(topic.limit, figure.amount, @levels[at]) {
      any suspect in result { suspect.name == topic.name }
    }
  }

  claim every suspect in result {
    @plan.book.position(suspect.name) is some(at)
      and @figures[at] is some(figure)
      and suspect.figure == figure.amount
      and limits.doubt(@plan.book.topics[at].limit, figure.amount, @levels[at]) == suspect.doubt
  }

  var suspects = List<Suspect>()
  for at, topic in @plan.book.topics {
    figure = @figures[at] else continue
    doubt = limits.doubt(topic.limit, figure.amount, @levels[at]) else continue
    suspects.push(Suspect { name: topic.name, figure: figure.amount, doubt })
  }

  suspects
}

// When `advance` will next have a figure to withdraw.
pub fn Board.next_expiry(self) -> MonotonicTime {
  // A timer that's set by it isn't late, since every figure is fresh until then.
  claim every at, topic in @plan.book.topics {
    if @figures[at] is some(figure) {
      every time: MonotonicTime {
        if time < result { is_fresh(figure, topic, time) }
      }
    }
  }

  // Nor does it wake for nothing.
  claim result == MonotonicTime.distant_future() or any at, topic in @plan.book.topics {
    @figures[at] is some(figure) and not is_fresh(figure, topic, result)
  }

  var earliest = MonotonicTime.distant_future()
  for at, topic in @plan.book.topics {
    if @figures[at] is some(figure) {
      earliest = min(earliest, @now + figure.time_left(topic, @now))
    }
  }

  earliest
}

// ## Changes

// Moves the board's time on, and returns the topics whose figures that made too old.
pub fn Board.advance(edit self, now: MonotonicTime) -> List<Name> {
  claim @now == now and identical(@plan, old @plan) and @levels == old @levels

  // It keeps exactly the figures that are still fresh.
  claim every at, topic in @plan.book.topics {
    if (old @figures)[at] is some(figure) and is_fresh(figure, topic, now) {
      @figures[at] == figure
    } else {
      @figures[at] is none
    }
  }

  claim result.is_empty() == (@figures == old @figures)

  var figures = copy @figures, expired = List<Name>()
  for at, topic in @plan.book.topics {
    if figures[at] is some(figure) and figure.time_left(topic, now) <= 0s {
      figures[at] = none
      expired.push(topic.name)
    }
  }

  if not expired.is_empty() { @update(@plan, figures, @levels) }
  @now = now
  expired
}

// Applies a tick's figures for its feed's own topics, all together, and returns the topics that it
// skipped. The figures have been aging since `arrived_at`.
pub fn Board.publish(
  edit self,
  feed: Str,
  tick: Map<Name, Amount>,
  arrived_at: MonotonicTime,
) -> List<Name> fails Rejection {
  require arrived_at <= @now, not tick.is_empty()

  // One topic of the feed's own is enough, whatever else is in the tick.
  claim identical(@plan, old @plan) and @now == old @now
  claim succeeds == any name in tick.keys() { owns(@plan.book, feed, name) }
  claim if succeeds {
    result == tick.keys().filter(name => not owns(@plan.book, feed, name))
  } else {
    identical(self, old self)
  }

  claim if fails :not_yours(name) { name == tick.keys()[0] }

  // It sets the feed's own figures that are news, and no others.
  claim if succeeds {
    every at, topic in @plan.book.topics {
      if tick.get(topic.name) is some(amount)
          and topic.definition.feed() == feed
          and is_news(Figure { amount, arrived_at }, (old @figures)[at], topic, @now) {
        @figures[at] == Figure { amount, arrived_at }
      } else {
        @figures[at] == (old @figures)[at]
      }
    }
  }

  // Whatever a feed sends, it can't change, refresh or leave behind a figure that isn't its own.
  claim every at, topic in @plan.book.topics {
    @figures[at] == (old @figures)[at] or (topic.definition is :base(owner, _) and owner == feed)
  }

  // In whatever order ticks are read, a topic never goes back to an earlier figure, or to none.
  claim every at, held in old @figures {
    if held is some(was) {
      @figures[at] is some(figure) and figure.arrived_at >= was.arrived_at
    }
  }

  // Only a figure that the board keeps, and that passes its limit, moves a level.
  claim every at, topic in @plan.book.topics {
    @levels[at] == level_after(topic, @figures[at], (old @levels)[at])
  }

  // Whatever a feed sends, no jump is shown. Nor does a withdrawn topic's level move, so a jump is
  // still one when it's sent again.
  claim every at, topic in @plan.book.topics {
    if topic.definition is :base(_, _) and @readings[at] is :rate(rate) {
      not limits.is_jump(topic.limit, rate, (old @levels)[at])
    }
  }

  claim every at, reading in @readings {
    if reading is :withdrawn(:suspect | :quiet) { @levels[at] == (old @levels)[at] }
  }

  var figures = copy @figures, levels = copy @levels, skipped = List<Name>()
  for name, amount in tick {
    invariant every at, topic in @plan.book.topics {
      if tick.get(topic.name) is some(sent)
          and not _rest.has(topic.name)
          and topic.definition.feed() == feed
          and is_news(Figure { amount: sent, arrived_at }, @figures[at], topic, @now) {
        figures[at] == Figure { amount: sent, arrived_at }
      } else {
        figures[at] == @figures[at]
      }
    }

    invariant levels.size == @levels.size and every at, topic in @plan.book.topics {
      levels[at] == level_after(topic, figures[at], @levels[at])
    }

    at = @own_position(feed, name) else {
      skipped.push(name)
      continue
    }

    // A feed that has reconnected may still have ticks waiting on its old connection.
    if @figures[at] is some(held) and held.arrived_at > arrived_at { continue }

    figure = Figure { amount, arrived_at }
    topic = @plan.book.topics[at]
    if figure.time_left(topic, @now) > 0s {
      figures[at] = figure
      levels[at] = next_level(topic, figure, @levels[at])
    }
  }

  if skipped.size == tick.size { fail Rejection.not_yours(skipped[0]) }
  @update(@plan, figures, levels)
  skipped
}

// The topic's position, if it's one of this feed's base topics.
fn Board.own_position(self, feed: Str, name: Name) -> Size? {
  at = try @plan.book.position(name)
  if @plan.book.topics[at].definition.feed() == feed { at } else { none }
}

// Makes `amount` the topic's level, and judges its figure against that.
pub fn Board.trust(edit self, name: Name, amount: Amount) fails Rejection {
  // It never supplies a figure, or changes one's age.
  claim identical(@plan, old @plan) and @figures == old @figures and @now == old @now
  claim succeeds
    == (@plan.book.position(name) is some(at)
      and @plan.book.topics[at].definition is :base(_, _)
      and limits.is_in_range(@plan.book.topics[at].limit, amount))
  claim if fails { identical(self, old self) }
  claim if succeeds {
    every at, topic in @plan.book.topics {
      @levels[at]
        == if topic.name == name {
          level_after(topic, @figures[at], amount)
        } else {
          (old @levels)[at]
        }
    }
  }

  at = @plan.book.position(name) else fail Rejection.unknown_topic(name)
  topic = @plan.book.topics[at]
  if topic.definition is not :base(_, _) { fail Rejection.not_base(name) }
  if not limits.allows(topic.limit, amount) { fail Rejection.outside_limit(name) }

  var levels = copy @levels
  levels[at] = next_level(topic, @figures[at], amount)
  @update(@plan, @figures, levels)
}

// `watched` is all that anyone is watching.
pub fn Board.watch(edit self, take watched: Frozen<List<Name>>) {
  claim identical(@plan.watched, old watched) and identical(@plan.book, old @plan.book)
  claim @figures == old @figures and @levels == old @levels and @now == old @now

  @update(Frozen.of(Plan(@plan.book, watched)), @figures, @levels)
}

// Switches to new definitions and limits. A figure is kept if its topic still belongs to the same
// feed, and the new definition allows its age.
pub fn Board.adopt(edit self, take book: Frozen<Book>) {
  claim identical(@plan.book, old book) and identical(@plan.watched, old @plan.watched)
  claim @now == old @now

  // No topic gets a figure that was sent for another, or by a feed that no longer owns it.
  claim every at, topic in @plan.book.topics {
    @figures[at] is none or any was_at, was in (old @plan).book.topics {
      was.name == topic.name
        and was.definition.feed() == topic.definition.feed()
        and (old @figures)[was_at] == @figures[at]
    }
  }

  // No figure is lost that's still fresh and still its feed's.
  claim every at, topic in @plan.book.topics {
    every was_at, was in (old @plan).book.topics {
      if was.name == topic.name
          and was.definition.feed() == topic.definition.feed()
          and (old @figures)[was_at] is some(figure)
          and is_fresh(figure, topic, @now) {
        @figures[at] == figure
      }
    }
  }

  // A topic keeps its level for as long as it's in the book, however it's redefined. Only a figure
  // that passes the new limit moves it.
  claim every at, topic in @plan.book.topics {
    match (old @plan).book.position(topic.name) {
      some(was_at) => @levels[at] == level_after(topic, @figures[at], (old @levels)[was_at])
      none => @levels[at] is none
    }
  }

  var figures = List<Figure?>.filled(book.topics.size, none)
  var levels = List<Amount?>.filled(book.topics.size, none)
  for was_at, was in @plan.book.topics {
    invariant every at, topic in book.topics {
      if @plan.book.position(topic.name) is some(done) and done < was_at {
        figures[at] == @figure_for(topic, done)
          and levels[at] == level_after(topic, figures[at], @levels[done])
      } else {
        figures[at] is none and levels[at] is none
      }
    }

    if @figures[was_at] is none and @levels[was_at] is none { continue }
    at = book.position(was.name) else continue
    figures[at] = @figure_for(book.topics[at], was_at)
    levels[at] = next_level(book.topics[at], figures[at], @levels[was_at])
  }

  // No reading can be reused, since its formula or its limit may have changed.
  plan = Frozen.of(Plan(book, @plan.watched))
  (readings, count) = recalculate(plan, figures, levels, earlier: none)
  self = Board { plan, now: @now, figures, levels, readings, calculations: @calculations + count }
}

fn Board.figure_for(self, topic: Topic, at: Size) -> Figure? {
  figure = try @figures[at]
  has_same_feed = @plan.book.topics[at].definition.feed() == topic.definition.feed()
  if has_same_feed and figure.time_left(topic, @now) > 0s { figure } else { none }
}

// ## Recalculating

// Recalculates the board for other figures, levels or watchers of the same book. The old readings
// stay as they are until all of the new ones are ready.
fn Board.update(
  edit self,
  take plan: Frozen<Plan>,
  take figures: List<Figure?>,
  take levels: List<Amount?>,
) {
  proved require identical(plan.book, @plan.book)
  proved require figures.size == plan.book.topics.size, levels.size == figures.size
  proved require every at, topic in plan.book.topics {
    if figures[at] is some(figure) { is_fresh(figure, topic, @now) }
  }

  proved require every at, topic in plan.book.topics {
    levels[at] == level_after(topic, figures[at], levels[at])
  }

  claim identical(@plan, old plan) and @figures == old figures and @now == old @now
  claim @levels == old levels

  (readings, count) = recalculate(plan, figures, levels, earlier: self)
  self = Board { plan, now: @now, figures, levels, readings, calculations: @calculations + count }
}

// Goes through the book in dependency order. Returns its readings, and how many formulas had to be
// worked out, because they couldn't be taken from an `earlier` board of the same book.
fn recalculate(
  plan: Plan,
  figures: [Figure?],
  levels: [Amount?],
  earlier: read Board?,
) -> (List<Reading>, Size) {
  proved require figures.size == plan.book.topics.size, levels.size == figures.size
  proved require if earlier is some(board) { identical(board.plan.book, plan.book) }
  claim result.0.size == figures.size and are_right_so_far(plan, figures, levels, result.0)

  var readings = List<Reading>(), count: Size = 0
  readings.reserve(figures.size)
  for at, topic in plan.book.topics {
    invariant readings.size == at and are_right_so_far(plan, figures, levels, readings)

    reading: Reading = if not plan.is_needed[at] {
      :withdrawn(:not_watched)
    } else if earlier is some(board) and board.can_reuse(at, readings) {
      board.readings[at]
    } else {
      if topic.definition is :derived(_) { count += 1 }
      work_out(topic, figures[at], levels[at], readings)
    }

    proof a_later_reading_changes_no_input(plan.book, readings, reading)
    readings.push(reading)
  }

  (readings, count)
}

// Whether this board calculated the formula at `at` from the inputs that it has in `readings`.
fn Board.can_reuse(self, at: Size, readings: [Reading]) -> Bool {
  proved require at == readings.size, at < @readings.size

  spec inputs = @plan.book.topics[at].inputs
  claim if result {
    readings_at(inputs, readings) == readings_at(inputs, @readings)
  }

  topic = @plan.book.topics[at]
  topic.definition is :derived(_)
    and @plan.is_needed[at]
    and topic.inputs.all(input => readings[input] == @readings[input])
}

// `readings` has those of the topics that come before this one.
fn work_out(topic: Topic, figure: Figure?, level: Amount?, readings: [Reading]) -> Reading {
  proved require every input in topic.inputs { input < readings.size }
  claim is_right(topic, figure, level, readings, result)

  match topic.definition {
    :base(_, _) => match figure {
      some(newest) if limits.doubt(topic.limit, newest.amount, level) is none =>
        :rate(newest.amount)
      some(_) => :withdrawn(:suspect)
      none => :withdrawn(:quiet)
    }

    // The catalog never saves an amount that's out of range, but a Book doesn't promise that. This
    // lets the board's proof that no rate is out of range hold for any book.
    :fixed(amount) => screen(topic, :rate(amount))
    :derived(formula) =>
      screen(topic, formula.calculate(topic.inputs.map(input => readings[input])))
  }
}

// A good figure becomes its topic's level.
fn next_level(topic: Topic, figure: Figure?, level: Amount?) -> Amount? {
  claim result == level_after(topic, figure, level)

  newest = figure else return level
  if limits.doubt(topic.limit, newest.amount, level) is none { newest.amount } else { level }
}

// Withdraws a rate that's outside its topic's range.
fn screen(topic: Topic, reading: Reading) -> Reading {
  if reading is :rate(amount) and not limits.allows(topic.limit, amount) {
    :withdrawn(:suspect)
  } else {
    reading
  }
}

// ## What the claims mean

pub spec fn owns(book: Book, feed: Str, name: Name) -> Bool {
  book.position(name) is some(at)
    and book.topics[at].definition is :base(owner, _)
    and owner == feed
}

pub spec fn is_fresh(figure: Figure, topic: Topic, now: MonotonicTime) -> Bool {
  topic.definition is :base(_, quiet_after)
    and (now - figure.arrived_at).micros() < quiet_after * 1_000_000
}

// Whether the figure is still fresh, and didn't arrive before the one that the board holds.
pub spec fn is_news(figure: Figure, held: Figure?, topic: Topic, now: MonotonicTime) -> Bool {
  is_fresh(figure, topic, now) and if held is some(was) { was.arrived_at <= figure.arrived_at }
}

pub spec fn level_after(topic: Topic, figure: Figure?, level: Amount?) -> Amount? {
  if figure is some(newest) and limits.passes(topic.limit, newest.amount, level) {
    newest.amount
  } else {
    level
  }
}

// Whether `reading` is what the topic's definition and limit give, from its figure or the other
// readings.
pub spec fn is_right(
  topic: Topic,
  figure: Figure?,
  level: Amount?,
  readings: [Reading],
  reading: Reading,
) -> Bool {
  match topic.definition {
    :base(_, _) => match figure {
      some(latest) if limits.passes(topic.limit, latest.amount, level) =>
        reading is :rate(amount) and amount == latest.amount
      some(_) => reading is :withdrawn(:suspect)
      none => reading is :withdrawn(:quiet)
    }
    :fixed(fixed) => reading == shown(topic, :rate(fixed))
    :derived(formula) => any calculated: Reading {
      formula.gives(readings_at(topic.inputs, readings), calculated)
        and reading == shown(topic, calculated)
    }
  }
}

pub spec fn shown(topic: Topic, reading: Reading) -> Reading {
  match reading {
    :rate(amount) => if limits.is_in_range(topic.limit, amount) {
      reading
    } else {
      :withdrawn(:suspect)
    }
    :withdrawn(_) => reading
  }
}

pub spec fn readings_at(positions: [Size], readings: [Reading]) -> [Reading] {
  positions.map(at => readings.get(at) else :withdrawn(:undefined))
}

// Whether these are the right readings for the book's first topics.
spec fn are_right_so_far(
  plan: Plan,
  figures: [Figure?],
  levels: [Amount?],
  readings: [Reading],
) -> Bool {
  every at, reading in readings {
    if plan.is_needed[at] {
      is_right(plan.book.topics[at], figures[at], levels[at], readings, reading)
    } else {
      reading is :withdrawn(:not_watched)
    }
  }
}

// A topic's inputs all come before it.
proof fn a_later_reading_changes_no_input(book: Book, readings: [Reading], next: Reading) {
  require readings.size < book.topics.size
  claim every at in 0..=readings.size {
    readings_at(book.topics[at].inputs, readings + [next])
      == readings_at(book.topics[at].inputs, readings)
  }
}
