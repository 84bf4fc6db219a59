// What's wrong at a line of a copybook, a selection table or an export.
pub data Mistake { line: Int, message: Text }
