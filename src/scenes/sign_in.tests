// Signing in, and what each role may do.
import server/scenarios { checkpoint, count_files_containing, wait, write_bytes }
import ../main { with_server }
import ./clients { expect_ok, send, sign_in_counter, sign_in_feed, sign_in_office }

with scenarios

test "a client that doesn't sign in properly is closed, and its later lines aren't run" {
  with_server(() => {
    for (first_line, error) in [
      ("LIST", "sign_in_first"),
      ("HELLO owner secret-token-of-office", "sign_in_first"),
      ("HELLO office a-guess", "bad_token"),
      ("HELLO office secret-token-of-counter", "bad_token"),
      ("HELLO feed secret-token-of-counter", "bad_token"),
    ] {
      reply = write_bytes(first_line, "{first_line}\nSET margin 0\n", 1s)
      expect reply.bytes() == "ERR {error}\n" and reply.is_closed()
    }

    expect send("office", "LIST") == "OK 0"
  })
}

test "only the office changes or lists definitions" {
  with_server(() => {
    sign_in_counter("counter")
    sign_in_feed("metals")
    for connection in ["counter", "metals"] {
      for request in [
        "SET x 0",
        "BASE x FROM metals QUIET 9s",
        "DROP x",
        "LIMIT x 1 TO 2",
        "LIST",
        "STATUS",
        "SUSPECTS",
        "TRUST x 1",
      ] {
        expect send(connection, request) == "ERR forbidden"
      }
    }

    expect send("office", "LIST") == "OK 0"
  })
}

test "a silent client keeps its connection only if it has signed in" {
  with_server(() => {
    expect not write_bytes("stranger", "", 1s).is_closed()
    wait(2m)
    expect write_bytes("stranger", "", 1s).is_closed()
    expect send("office", "LIST") == "OK 0"
  })
}

test "a client has 30 seconds to sign in, even if it sends its first line a little at a time" {
  with_server(() => {
    piece = each("", "H")
    for _ in 0..4 { expect not write_bytes("stranger", piece, 7s).is_closed() }
    expect write_bytes("stranger", piece, 4s).is_closed()
  })
}

test "no token is logged or saved, whether it's accepted or not" {
  with_server(() => {
    since = checkpoint()
    sign_in_office("office-2")
    expect_ok("office-2", ["SET margin 0.1"])
    expect send("wrong-role", "HELLO feed secret-token-of-office") == "ERR bad_token"
    expect send("no-role", "HELLO secret-token-of-office") == "ERR sign_in_first"
    expect send("office", "HELLO office secret-token-of-office") == "ERR unknown_command"
    expect not since.was_logged("secret-token") and not since.output().contains("secret-token")
    expect count_files_containing("margin") > 0 and count_files_containing("secret-token") == 0
  })
}
