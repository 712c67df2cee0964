// Saving the office's changes, while the disk, the power or the memory fails.
import runtime
import server/scenarios {
  close, power_loss, set_disk_fault, start, wait, write_bytes, write_bytes_until,
}
import ../main { with_server }
import ./clients { batches_for, batches_in, expect_ok, open_counter, receive, send, sign_in_office }
import ./shops { publish_all, with_shop }

with scenarios

test "definitions survive a power failure" {
  with_server(() => {
    expect_ok("office", [
      "SET margin 0.04",
      "SET duty 0.06",
      "BASE spot FROM metals QUIET 30s",
      "DEFINE gold =  spot *\t(1+margin) ROUND half_up TO 0.01",
      "SET margin 0.035",
      "DROP duty",
    ])
    power_loss()
    start([])
    sign_in_office("office-2")
    expect send("office-2", "LIST") == """
      OK 3
      BASE spot FROM metals QUIET 30s
      SET margin 0.035
      DEFINE gold = spot * (1+margin) ROUND half_up TO 0.01
      """
  })
}

test "a definition that can't be saved doesn't take effect" {
  with_server(() => {
    set_disk_fault(:full)
    expect send("office", "SET margin 0.04") == "ERR not_saved"
    expect send("office", "LIST") == "OK 0"

    set_disk_fault(:ok)
    expect send("office", "SET margin 0.04") == "OK"
  })
}

test "the office is told when it isn't known whether a definition was saved" {
  with_server(() => {
    set_disk_fault(:error)
    expect send("office", "SET margin 0.04") == "ERR maybe_saved"
  })
}

test "while memory is short, only a change that needs more of it is refused" {
  with_server(() => {
    expect_ok("office", [
      "SET margin 0.1",
      "SET spare 1",
      "BASE spot FROM metals QUIET 30s",
      "DEFINE cost = spot * (1 + margin) ROUND up TO 1",
      "LIMIT margin 0 TO 1",
    ])
    listed = send("office", "LIST")
    runtime.simulate_memory_shortage(true)
    for request in [
      "SET duty 0.06",
      "BASE inr FROM forex QUIET 30s",
      "DEFINE cost = spot ROUND up TO 1",
      "DEFINE spare = spot ROUND up TO 1",
      "LIMIT spot 1 TO 2",
    ] {
      expect send("office", request) == "ERR not_saved"
    }

    expect send("office", "DEFINE spot = cost ROUND up TO 1") == "ERR cycle cost spot"
    expect send("office", "LIST") == listed
    expect_ok("office", [
      "SET margin 0.02",
      "LIMIT margin 0 TO 0.5",
      "LIMIT margin NONE",
      "BASE spot FROM metals QUIET 60s",
      "DROP spare",
    ])

    runtime.simulate_memory_shortage(false)
    expect_ok("office", ["SET duty 0.06"])
  })
}

// This runs many times, with a crash, a power loss, a full disk or a failed sync at each write.
test "whatever fails, a confirmed definition is kept, and counters see what's saved" {
  with_server(() => {
    expect_ok("office", ["SET margin 0.1"])
    reply = simulate(() => send("office", "SET margin 0.2"))
    if reply == "" { wait(1m) }  // With no answer, the change may still be on its way to the disk.

    sign_in_office("office-2")
    [_, _, _, _, saved] = send("office-2", "LIST").words().map(word => Text(word))
      else panic("one definition is listed")
    expect saved == "0.20" or (saved == "0.10" and reply != "OK")
    expect reply != "ERR not_saved" or saved == "0.10"
    expect open_counter("bandra", "margin") == ["RATE margin {saved}"]
  })
}

test "whatever fails, a confirmed limit is kept, and counters go by what's saved" {
  with_server(() => {
    expect_ok("office", ["DEFINE a = 3 ROUND up TO 1"])
    reply = simulate(() => send("office", "LIMIT a 1 TO 2"))
    if reply == "" { wait(1m) }

    sign_in_office("office-2")
    is_saved = send("office-2", "LIST").ends_with("\nLIMIT a 1.00 TO 2.00")
    expect if is_saved { reply != "ERR not_saved" } else { reply != "OK" }
    expect open_counter("bandra", "a")
      == [if is_saved { "WITHDRAWN a suspect" } else { "RATE a 3.00" }]
  })
}

// ## A slow disk

test "ticks and withdrawals go on while the disk is stuck" {
  with_shop(() => {
    publish_all()
    _ = open_counter("bandra", "ring")
    set_disk_fault(:slow(50s))
    expect send("office", "SET margin 0.2") == ""
    expect_ok("metals", ["TICK spot=100"])
    wait(31s)
    expect receive("bandra") == ["RATE ring 8800.00", "WITHDRAWN ring quiet"]
  })
}

test "an office that sends many changes at once gets its replies and withdrawals meanwhile" {
  with_shop(() => {
    publish_all()
    expect batches_for("office", "WATCH ring") == ["RATE ring 7920.00"]
    set_disk_fault(:slow(1s))
    changes = List.filled_by(60, i => "SET duty {i}\n").join("")
    heard = write_bytes_until("office", changes, 35s, _ => false).bytes().utf8_lossy()
    expect batches_in(heard) == ["WITHDRAWN ring quiet"]
    expect heard.starts_with("OK\n") and heard.contains("ALIVE")
  })
}

test "a change reaches the counters once it's saved, even if the office has hung up by then" {
  with_shop(() => {
    _ = open_counter("bandra", "margin")
    set_disk_fault(:slow(2s))
    expect write_bytes("office", "SET margin 0.2\n", 1s).bytes().is_empty()
    close("office")
    expect receive("bandra").is_empty()
    wait(5s)
    expect receive("bandra") == ["RATE margin 0.20"]
  })
}
