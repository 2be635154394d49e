// What a connection's first line may be.
import server/scenarios { kill, run_command, start, write_bytes }
import ./client { with_machine, with_server }

with scenarios

fn reply_to(connection: Str, bytes: Str) -> Text {
  write_bytes(connection, bytes, 1s).bytes().utf8_lossy()
}

test "a long token signs in" {
  token =
    each("a".repeat(506), "a".repeat(507), "a".repeat(512), "a".repeat(16_384), "é".repeat(254))
  with_machine(autostart: false, () => {
    start(["TOKENS=ann:{token}"])
    expect reply_to("ann", "HELLO {token}{each("\n", "\r\n")}") == "WELCOME\n"
    expect reply_to("stranger", "HELLO {"b".repeat(512)}\n") == "ERR denied\n"
  })
}

test "a first line that's too long is a bad request, and only HELLO may be longer than the rest" {
  line = each("HELLO {"a".repeat(16_385)}", "HELLO {"a".repeat(19_994)}", "a".repeat(513))
  with_server(() => {
    reply = write_bytes("stranger", "{line}\n", 1s)
    expect reply.bytes() == "ERR bad_request\n" and reply.is_closed()
  })
}

test "a token of over 16,384 bytes stops the start" {
  with_machine(autostart: false, () => {
    tokens = "TOKENS=ann:{"a".repeat(16_385)}"
    expect run_command("{tokens} --listen 127.0.0.1:8090 --data data").exit_code == 2
  })
}
