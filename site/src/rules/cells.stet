// Reads what he types, in a file's cells and in the form alike. Nothing is rounded or guessed at.
import ./season { Minutes }

pub fn read_minutes(text: Str) -> Minutes? { Minutes.of(try text.trim().to_int()) }

expect read_minutes("1") == 1 and read_minutes(" 720 ") == 720
expect read_minutes(each("", "0", "721", "-5", "7.5", "1h", "1e2")) is none
