// Keeps the server busy for two and a half minutes, so the gate doesn't run it. README.md says how
// to.
import /test/busy

fn main() { busy.verify_advised_memory(150s) }
