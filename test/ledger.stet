// The definitions and limits that a broker has accepted, which are what `LIST` has to give.
import ./harness { Client }

pub type Ledger { lines: Map<Text, Text> = Map() }

pub fn Ledger.new() -> Ledger { Ledger {} }

pub fn Ledger.size(self) -> Size { @lines.size }

// Returns false if the broker has no room for the change.
pub fn Ledger.offer(edit self, edit office: Client, request: Str) -> Bool {
  office.send("{request}\n")
  reply = office.line()
  if reply == "ERR not_saved" { return false }
  if reply != "OK" { panic("{request} got {reply}") }

  [command, name, ..] = request.words().list() else panic("a change names a topic")
  match command {
    "DROP" => {
      @lines.swap_remove(name)
      @lines.swap_remove("LIMIT {name}")
    }
    "LIMIT" => @lines["LIMIT {name}"] = with_listed_amounts(request)
    "SET" => @lines[name] = with_listed_amounts(request)
    else => @lines[name] = request
  }

  true
}

// Writes each amount or percentage as README.md says it's shown, with at least two places.
fn with_listed_amounts(request: Str) -> Text {
  request.words()
    .map(word => {
      if not word.trim_prefix("-")[0].is_digit() { return Text(word) }
      (whole, places) = word.trim_suffix("%").cut('.')
      var digits = Text(places else "")
      while digits.ends_with("0") { _ = digits.pop() }
      "{whole}.{digits.pad_end(2, '0')}{if word.ends_with("%") { "%" } else { "" }}"
    })
    .join(" ")
}

pub fn Ledger.make(edit self, edit office: Client, request: Str) {
  if not @offer(edit office, request) { panic("there was no room for {request}") }
}

pub fn Ledger.expect_listed(self, edit office: Client) {
  listed = office.list(@lines.size)
  if listed.sorted() != @lines.values().sorted() { panic("LIST isn't what was accepted") }
}
