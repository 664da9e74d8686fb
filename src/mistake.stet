// Something in the outline that its author has to mend. Lines count from 1.
pub data Mistake { line: Int, message: Text }

// What's wrong with a line, from code that doesn't know its number.
pub data BadLine { message: Text }
