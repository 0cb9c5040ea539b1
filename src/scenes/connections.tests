// Which lines end a connection, and what the client is told.
import server/scenarios { write_bytes }
import ../main { with_broker }
import ./steps { oak, read_line, send, stat, subscribe_to_oak }

with scenarios

test "a line that isn't a command closes the connection" {
  with_broker(tag_length: 4, () => {
    reply = write_bytes("stranger", "HELO\nREAD r1 A I\n", 1s)
    expect reply.bytes() == "BYE not_a_command\n" and reply.is_closed()
    expect send("flooder", "x".repeat(1_100_000)) == "BYE too_long\n"
    expect stat("received") == 0
  })
}

test "a command may have any blanks around its words, but has to be in upper case" {
  gap = each("\t", "  ")
  with_broker(tag_length: 8, () => {
    expect send("lab", "\t{"SUBSCRIBE {oak} 01".replace(" ", gap)} \n") == "OK\n"
    expect send("lab", " SAMPLES\t\n") == "OK 1\nSAMPLE {oak} errors=1 reads=0 subscribers=1\n"
    reply = write_bytes("lab", "stats\n", 1s)
    expect reply.bytes() == "BYE not_a_command\n" and reply.is_closed()
  })
}

test "a web page's request is closed with no reply, and the lines in it aren't carried out" {
  with_broker(tag_length: 4, () => {
    request = "{each("POST", "STATS")} / HTTP/1.1\r\nREAD r1 A I\r\n"
    reply = write_bytes("browser", request, 1s)
    expect reply.bytes() == "" and reply.is_closed()
    expect send("stranger", "\nPOST / HTTP/1.1\n") == "BYE not_a_command\n"
    expect stat("received") == 0
  })
}

test "a line that isn't a command closes the connection, even after a blank line" {
  other =
    each("hello", " READY", "READ\x0ba", "\x0cREAD a", " \t.", "\x0b", "\x0c", "\x00", "\u{a0}")
  with_broker(tag_length: 8, () => {
    subscribe_to_oak("lab")
    expect send("machine", "{read_line("a")}\n{other}\n{read_line("b")}") == "BYE not_a_command\n"
    expect send("monitor", "STATS\n")
      == "OK received=1 assigned=1 unassigned=0 unknown=0 short=0 malformed=0\n"
  })
}

test "a blank line may be as long as any other, and no longer" {
  with_broker(tag_length: 4, () => {
    longest = " ".repeat(1 << 20)
    expect send("machine", "{longest}\nSAMPLES\n") == "OK 0\n"
    expect send("machine", "{longest} \n") == "BYE too_long\n"
    expect stat("received") == 0
  })
}
