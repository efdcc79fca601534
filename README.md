# Claim revision subscription server
A TCP server that streams fact-check verdicts and their corrections to subscribers. It's being built
to SPEC.md, and src/protocol.stet has the messages that it knows so far.
