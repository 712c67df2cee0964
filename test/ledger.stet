// The definitions and limits that a broker has accepted, which are what `LIST` has to give.
import ./harness { Client }

pub type Ledger { lines: Map<Text, Text> = Map() }

pub fn Ledger.new() -> Ledger { Ledger {} }

pub fn Ledger.size(self) -> Size { @lines.size }

// Returns false if the broker has no room for the change.
pub fn Ledger.offer(edit self, edit office: Client, request: Str) -> Bool {
  office.send("{request}\n")
  reply = office.line()
  if reply == "ERR not_saved" { return false }
  if reply != "OK" { panic("{request} got {reply}") }

  [command, name, ..] = request.words().list() else panic("a change names a topic")
  match command {
    "DROP" => {
      @lines.swap_remove(name)
      @lines.swap_remove("LIMIT {name}")
    }
    "LIMIT" => @lines["LIMIT {name}"] = request
    "SET" if request.ends_with(" 1") => @lines[name] = "{request}.00"
    else => @lines[name] = request
  }

  true
}

pub fn Ledger.make(edit self, edit office: Client, request: Str) {
  if not @offer(edit office, request) { panic("there was no room for {request}") }
}

pub fn Ledger.expect_listed(self, edit office: Client) {
  office.ask("LIST", "OK {@lines.size}")
  listed = List.filled_by(@lines.size, _ => office.line())
  if listed.sorted() != @lines.values().sorted() { panic("LIST isn't what was accepted") }
}
