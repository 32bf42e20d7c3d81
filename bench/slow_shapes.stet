// Writes the state machine of README.md's slow shapes to a file in the current folder.
import io
import /tests/state_machine { state_machine }

fn main() { io.save("state_machine.rc", state_machine(1000)) }
