# reshuffle

A library for a container terminal's crane controller, which is written in Rust. It plans the moves
that dig a container out of the yard's stacks, and has the crane carry them out.
