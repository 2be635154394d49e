// What a connection's first line may be.
import json
import shlex
import server/scenarios { run_command, start, start_command, write_bytes }
import ./client { command_line, with_machine, with_server }

with scenarios

fn reply_to(connection: Str, bytes: Str) -> Text {
  write_bytes(connection, bytes, 1s).bytes().utf8_lossy()
}

test "a long token signs in" {
  token =
    each("a".repeat(506), "a".repeat(507), "a".repeat(512), "a".repeat(16_384), "é".repeat(254))
  with_machine(autostart: false, () => {
    start(["TOKENS=ann:{token}"])
    expect reply_to("ann", "HELLO {token}{each("\n", "\r\n")}") == "WELCOME\n"
    expect reply_to("stranger", "HELLO {"b".repeat(512)}\n") == "ERR denied\n"
  })
}

test "a first line that's too long is a bad request, and only HELLO may be longer than the rest" {
  line = each("HELLO {"a".repeat(16_385)}", "HELLO {"a".repeat(19_994)}", "a".repeat(513))
  with_server(() => {
    reply = write_bytes("stranger", "{line}\n", 1s)
    expect reply.bytes() == "ERR bad_request\n" and reply.is_closed()
  })
}

test "a token of over 16,384 bytes stops the start" {
  with_machine(autostart: false, () => {
    tokens = "TOKENS=ann:{"a".repeat(16_385)}"
    expect run_command("{tokens} {command_line()}").exit_code == 2
  })
}

// Some of these mean something to a line's reader, or to another protocol.
const fragments: List<Text> = [
  "a", "é", " ", "/", ":", ",", "\"", "\r", "\n", "HELLO ", " HTTP/1.1",
]

type Fragment = Int where 0 <= it < fragments.size
type Fragments = List<Fragment> where it.size <= 3
type Padding = Int where 0 <= it <= 17_000

test "any token that a start accepts signs in" (
  head: Fragments,
  padding: Padding,
  tail: Fragments,
) {
  parts = head.map(i => fragments[i]) + ["x".repeat(padding)] + tail.map(i => fragments[i])
  token = parts.join("")
  tokens = shlex.join([json.object().put(token, "ann").finish()])
  with_machine(autostart: false, () => {
    server = start_command("TOKENS={tokens} {command_line()}")
    if server.wait_for_exit(1s) is some(code) {
      expect code == 2
    } else {
      expect reply_to("ann", "HELLO {token}{each("\n", "\r\n")}") == "WELCOME\n"
    }
  })
}

test "a token that ends as an HTTP request line does signs in" {
  with_machine(autostart: false, () => {
    start(["TOKENS=ann:secret-token HTTP/1.1"])
    expect reply_to("ann", "HELLO secret-token HTTP/1.1\n") == "WELCOME\n"
    reply = write_bytes("browser", "POST / HTTP/1.1\r\nHELLO secret-token HTTP/1.1\n", 1s)
    expect reply.bytes() == "ERR denied\n" and reply.is_closed()
  })
}
