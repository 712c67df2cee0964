// Restores a full book from what `LIST` gave, which has to take seconds and not minutes.
import net
import ./harness { Client, full_list_size, shop }

fn write_book(port: net.Port) -> List<Text> {
  var office = Client(port, "office")
  office.load(shop + harness.limited_items())
  office.list(full_list_size)
}

fn check_book(port: net.Port, listed: [Text]) {
  var office = Client(port, "office"), feed = Client(port, "feed")
  began = Clock.monotonic()
  for _ in 0..50 {
    if office.list(full_list_size) != listed { panic("the restored book is different") }
  }

  if Clock.monotonic() - began > 20s { panic("listing is slow, which holds up the ticks") }
  feed.ask("TICK gold.usd=2650.25 usd.inr=83.4125", "OK")
  office.ask("WATCH item.7 item.9993", "OK")
  office.expect_batch(["RATE item.7 62195.00", "RATE item.9993 74320.00"])
}

fn main() {
  var listed = List<Text>()
  harness.with_new_broker([], port => listed = write_book(port))
  harness.with_new_broker([], port => {
    var office = Client(port, "office")
    office.load(listed)
  }, is_killed: true)

  harness.with_saved_data([], port => check_book(port, listed))
}
