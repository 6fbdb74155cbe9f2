// Places in a workflow file, and the mistakes that stop one from being read.

// Lines and columns count from 1, and a column counts characters.
pub data Place { line: Int, column: Int }

pub fn Place.is_after(self, other: Place) -> Bool { (@line, @column) > (other.line, other.column) }

pub data Mistake { place: Place, message: Text }
