// Reads requests and writes replies. README.md describes the protocol.
import ./amounts { Amount }
import ./boards { Suspect }
import ./catalog { Listing }
import ./changes { Change }
import ./definitions { Definition, Seconds }
import ./formulas
import ./hub { Batch, Status }
import ./limits { Limit, Percent }
import ./names { Name }
import ./rejection { Rejection }
import ./watchers { Pace, Push }

const max_watched = 200
const part_size = 16 << 10

pub type Request =
  | change(Change)
  | list
  | status
  | suspects
  | trust(name: Name, amount: Amount)
  | tick(figures: Map<Name, Amount>)
  | watch(names: List<Name>, pace: Pace?)

// ## Requests

pub fn parse(line: [u8]) -> Request {
  text = line.utf8() else fail Rejection.unknown_command
  words = text.words().list()
  if parse_change(words) is some(change) { return :change(change) }
  match words {
    ["LIST"] => :list
    ["STATUS"] => :status
    ["SUSPECTS"] => :suspects
    ["TRUST", name, amount] => :trust(parse_name(name), parse_amount(amount))
    ["WATCH", ..] => parse_watch(words[1..])
    ["TICK", _, ..] => :tick(parse_figures(words[1..]))
    [command, ..] if usage(command) is some(form) => fail Rejection.syntax("expected {form}")
    else => fail Rejection.unknown_command
  }
}

// Returns none if the words don't have the form of any change.
fn parse_change(words: [Str]) -> Change? {
  match words {
    ["BASE", name, "FROM", feed, "QUIET", time] =>
      :define(parse_name(name), :base(feed, parse_quiet_time(time)))
    ["SET", name, amount] => :define(parse_name(name), :fixed(parse_amount(amount)))
    ["DEFINE", name, "=", ..] => :define(parse_name(name), parse_formula(words[3..].join(" ")))
    ["DROP", name] => :drop(parse_name(name))
    ["LIMIT", name, "NONE"] => :limit(parse_name(name), none)
    ["LIMIT", name, low, "TO", high] => :limit(parse_name(name), parse_limit(low, high, none))
    ["LIMIT", name, low, "TO", high, "JUMP", jump] =>
      :limit(parse_name(name), parse_limit(low, high, parse_percent(jump)))
    else => none
  }
}

table usage(command: Str) -> Str? {
  "BASE"     => "BASE topic FROM feed QUIET seconds"
  "SET"      => "SET topic amount"
  "DEFINE"   => "DEFINE topic = expression ROUND mode TO step"
  "DROP"     => "DROP topic"
  "LIMIT"    => "LIMIT topic low TO high [JUMP percent], or LIMIT topic NONE"
  "LIST"     => "LIST"
  "STATUS"   => "STATUS"
  "SUSPECTS" => "SUSPECTS"
  "TRUST"    => "TRUST topic amount"
  "TICK"     => "TICK topic=amount ..."
  else       => none
}

fn parse_name(word: Str) -> Name {
  Name.of(word) else fail Rejection.syntax("expected a topic's name")
}

fn parse_amount(word: Str) -> Amount {
  amounts.parse(word) else fail Rejection.syntax("expected an amount")
}

fn parse_figures(words: [Str]) -> Map<Name, Amount> {
  var figures = Map<Name, Amount>()
  for word in words {
    (topic, amount) = word.cut('=')
    name = parse_name(topic)
    if figures.has(name) { fail Rejection.syntax("{name} is given twice") }
    figures[name] = parse_amount(amount else fail Rejection.syntax("expected topic=amount"))
  }

  figures
}

fn parse_watch(words: [Str]) -> Request {
  at = words.find("EVERY") else return :watch(parse_watch_list(words), none)
  pace = parse_pace(words[at + 1..])
  :watch(parse_watch_list(words[..at]), pace)
}

fn parse_pace(words: [Str]) -> Pace {
  if words is [word] and read_seconds(word) is some(count) and Pace.of(count) is some(pace) {
    return pace
  }

  fail Rejection.syntax("expected EVERY and then only seconds, from 1s to 300s")
}

fn parse_watch_list(words: [Str]) -> List<Name> {
  if words.size > max_watched { fail Rejection.too_many_topics }
  var list = List<Name>()
  for word in words {
    name = parse_name(word)
    if list.has(name) { fail Rejection.syntax("{name} is given twice") }
    list.push(name)
  }

  list
}

fn parse_quiet_time(word: Str) -> Seconds {
  if read_seconds(word) is some(count) and Seconds.of(count) is some(seconds) { return seconds }
  fail Rejection.syntax("expected seconds, such as 30s, up to a year")
}

// Reads a word such as 30s. The caller judges its range.
fn read_seconds(word: Str) -> Int? { word.strip_suffix("s")?.parse_digits(10) }

fn parse_formula(text: Str) -> Definition {
  formula = formulas.parse(text) catch e {
    fail Rejection.syntax("{e.message}, at column {e.column} of the formula")
  }

  :derived(Frozen.of(formula))
}

fn parse_limit(low_word: Str, high_word: Str, jump: Percent?) -> Limit {
  low = parse_amount(low_word)
  high = parse_amount(high_word)
  if low > high { fail Rejection.syntax("the low is above the high") }
  Limit { low, high, jump }
}

fn parse_percent(word: Str) -> Percent {
  if word.strip_suffix("%") is some(number)
      and amounts.parse(number) is some(amount)
      and Percent.of(amount) is some(percent) {
    return percent
  }

  fail Rejection.syntax("expected a percentage, such as 2%, above 0 and up to 100")
}

// ## Replies

pub fn push_lines(push: Push) -> Text {
  match push {
    :batch(batch) => batch_lines(batch)
    :heartbeat => "ALIVE\n"
  }
}

fn batch_lines(batch: Batch) -> Text {
  var text = "BATCH {batch.number}\n"
  for (name, reading) in batch.rows {
    text.add(match reading {
      :rate(amount) => "RATE {name} {amounts.format(amount)}\n"
      :withdrawn(reason) => "WITHDRAWN {name} {reason.name}\n"
    })
  }

  text + "END\n"
}

pub fn tick_reply(skipped: [Name]) -> Text {
  if skipped.is_empty() { "OK" } else { "OK skipped {skipped.join(" ")}" }
}

pub fn status_reply(status: Status) -> Text {
  "OK topics={status.topics} watched={status.watched} calculations={status.calculations}"
}

pub fn suspects_reply(suspects: [Suspect]) -> Text {
  var text = "OK {suspects.size}"
  for suspect in suspects.sorted_by(suspect => suspect.name[..]) {
    text.add("\n{suspect.name} {amounts.format(suspect.figure)} ")
    text.add(match suspect.doubt {
      :range => "range"
      :jump(level) => "jump {amounts.format(level)}"
    })
  }

  text
}

// Lists each definition and limit as the request that makes it, in an order in which they can be
// sent again. That can be megabytes, so it's given to `send` in parts, and the last is returned.
pub fn listing(listed: Listing, send: fn(Str)) -> Text {
  var text = "OK {listed.size()}"
  listed.each_definition(
    (name, definition) => add_line(edit text, request_to_define(name, definition), send)
  )
  listed.each_limit((name, limit) => add_line(edit text, request_to_limit(name, limit), send))
  text
}

fn add_line(edit text: Text, line: Str, send: fn(Str)) {
  if text.size + line.size >= part_size {
    send(text)
    text.clear()
  }

  text.add("\n{line}")
}

fn request_to_define(name: Name, definition: Definition) -> Text {
  match definition {
    :base(feed, quiet_after) => "BASE {name} FROM {feed} QUIET {quiet_after}s"
    :fixed(amount) => "SET {name} {amounts.format(amount)}"
    :derived(formula) => "DEFINE {name} = {formula.text}"
  }
}

fn request_to_limit(name: Name, limit: Limit) -> Text {
  request = "LIMIT {name} {amounts.format(limit.low)} TO {amounts.format(limit.high)}"
  if limit.jump is some(jump) { "{request} JUMP {amounts.format(jump)}%" } else { request }
}
