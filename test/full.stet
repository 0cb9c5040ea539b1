// Fills a broker that has memory for only a few connections.
import exec
import ./client { Client, with_broker }

fn main() {
  with_broker(4, env: [exec.Variable { name: "STET_MEMORY", value: "256M" }], () => {
    var labs = List.filled_by(4, _ => Client())
    for edit lab in labs { lab.ask("SUBSCRIBE oak AAAA CCCC 0", "OK") }

    // The newcomer is turned away, and nobody who was there loses their place.
    var late = Client()
    late.expect_line("BYE full")
    labs[0].send("READ r AAAAGCCCC IIIIIIIII\n")
    for edit lab in labs { lab.expect_line("READ oak r 0 0 G I") }
  })
}
