// These tests run the real main on a simulated network, disk and clock.
import server/scenarios { checkpoint, send_sigterm, write_bytes }

with scenarios

fn with_server(scenario: fn()) {
  scenarios.run(main, settings: ["--listen", "127.0.0.1:8090"], scenario)
}

// Sends a line on the named connection, which stays open. Returns the reply, which is empty if
// there wasn't one.
fn send(connection: Str, line: Str) -> Text {
  write_bytes(connection, "{line}\n", 10s).bytes().utf8_lossy().trim_end()
}

test "a worker is enrolled by phone number and name" {
  with_server(() => {
    expect send("office", "ENROLL 0712345678 Achieng Otieno") == "OK"
    expect send("office", "enroll +254712345678 Wanjirũ\r") == "OK"
    expect send("office", "ENROLL 12345 Achieng") == "ERR bad_phone"
    expect send("office", "ENROLL 0712345678") == "ERR bad_name"
    expect send("office", "ENROLL 0712345678 \u{1b}[2J") == "ERR bad_name"
    expect send("office", "ENROLL") == "ERR bad_arguments"
  })
}

test "a line that isn't a command, or is too long, closes the connection" {
  with_server(() => {
    unknown = write_bytes("a", "HELLO\nENROLL 0712345678 Achieng\n", 1s)
    expect unknown.bytes() == "ERR unknown_command\n" and unknown.is_closed()

    long = write_bytes("b", "ENROLL 0712345678 {"a".repeat(5_000)}\n", 1s)
    expect long.bytes() == "ERR too_long\n" and long.is_closed()
  })
}

test "a shutdown doesn't wait for an idle client" {
  with_server(() => {
    expect send("office", "ENROLL 0712345678 Achieng") == "OK"
    since = checkpoint()
    send_sigterm()
    expect since.exit_codes() == [0]
    expect checkpoint().at - since.at < 1000
  })
}
