// The problem that Lemke's method solves, which is known as a linear complementarity problem. Given
// a sum for each of some unknowns, it asks for values such that no unknown or sum is negative, and
// each unknown is 0 unless its sum is.
import ./linear { Sum }

// The sum's variables are the unknowns, which are numbered as the rows are. While it works, the
// method adds one more variable, the help, to each sum that `gets_help`.
pub data Row { sum: Sum, gets_help: Bool } where gets_help or not sum.constant.negative

// Numbers the method's variables: first the unknowns, then one for each sum, and then the help.
pub type Variables { row_count: Size }

pub fn Variables.of(rows: [Row]) -> Variables { Variables { row_count: rows.size } }

pub fn Variables.sum(self, row: Size) -> Size { @row_count + row }

pub fn Variables.help(self) -> Size { 2 * @row_count }

pub fn Variables.count(self) -> Size { @help() + 1 }

pub fn Variables.is_unknown(self, variable: Int) -> Bool { variable < @row_count }

pub fn Variables.is_sum(self, variable: Int) -> Bool { @row_count <= variable < @help() }

// An unknown's sum, or a sum's unknown.
pub fn Variables.partner(self, variable: Int) -> Size {
  if @is_unknown(variable) { @sum(variable) } else { variable - @row_count }
}
