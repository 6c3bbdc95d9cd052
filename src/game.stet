// A game as its designer describes it, before it's unfolded into a tree.

// Something wrong with the description, in words for the designer.
pub data Mistake { line: Int?, message: Text }
