# Bad Radio Link Rehearsal

A TCP server that returns your frames as a chain of weak radio hops would deliver them.

    stet build
    tmp/main --listen 127.0.0.1:9000
