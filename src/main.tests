// A scene runs the real main on a simulated network and clock. This file starts the server for
// them, and tries README.md's examples. The rest are in scenes/, by subject, and read best in this
// order: lines, carrying, clock, moves, same_results, stopping, slow_callers and full_server.
// client.tests and ending.tests have their shared helpers.
import server/scenarios
import ./scenes/client { last_lines, server_host, server_port }

pub fn with_server(scene: fn()) {
  scenarios.run(main, settings: ["--listen", "{server_host}:{server_port}"], scene)
}

pub fn with_room_for_one(scene: fn()) { scenarios.run(crowded_main, scene) }

// The real server, with room for just one caller.
fn crowded_main() -> u8 {
  options = listener.Options { ..talk.options, max_connections: 1 }
  _ = listener.serve(
    server_host,
    server_port,
    options,
    port => Console.line("listening on {server_host}:{port}"),
    connection => talk.handle_connection(edit connection),
    talk.send_goodbye,
  )
  0
}

const ridge: [u8] = embed "../examples/ridge.txt"

// Callers keep seeds to repeat a run, so a change to the draws mustn't go unnoticed.
test "the example gives the reply that README.md shows" with scenarios {
  with_server(() => {
    expect last_lines("a", ridge) == [
      "dropped 5 class=data sent=0 at=0 losses=0 hop=1 why=queue_full",
      "dropped 4 class=data sent=0 at=20000 losses=0 hop=1 why=displaced",
      "delivered 1 class=data sent=0 at=91320 losses=0 bytes=d1",
      "delivered 6 class=voice sent=20000 at=91800 losses=1 bytes=a1",
      "delivered 7 class=voice sent=40000 at=93880 losses=0 bytes=a2",
      "delivered 2 class=data sent=0 at=304000 losses=2 bytes=d2",
      "delivered 3 class=data sent=0 at=343400 losses=0 bytes=d3",
      "dropped 8 class=voice sent=400000 at=407760 losses=4 hop=3 why=interference",
      "delivered 9 class=voice sent=500000 at=506320 losses=0 bytes=a4",
      "done delivered=6 dropped=3",
    ]
  })
}

const call: [u8] = embed "../examples/call.txt"

test "the two-way example gives the reply that README.md shows" with scenarios {
  with_server(() => {
    expect last_lines("a", call) == [
      "delivered 1 class=voice sent=0 at=5840 losses=0 bytes=a1",
      "time 5840",
      "delivered 4 class=voice sent=5840 at=13600 losses=0 bytes=b1 from=2 to=0",
      "time 13600",
      "delivered 2 class=data sent=0 at=53000 losses=0 bytes=d1 from=1 to=0",
      "delivered 3 class=data sent=0 at=92400 losses=0 bytes=d2 from=1 to=0",
      "done delivered=4 dropped=0",
    ]
  })
}
