// Why a file or a request was refused, in words for the person who ran the command.
pub data Problem { message: Text }

pub fn on_line(line: Int, message: Str) -> Problem { Problem { message: "line {line}: {message}" } }
