// A mistake in a description, with the line that its author should look at.
pub data Problem { line: Int, message: Text }

pub fn problem_at(line: Int, message: Str) -> Problem { Problem { line, message } }
