// A value for each department, which every lane can look up at once.

import ./rows { Words, width }

// It's in two parts, since one shuffle can read 32 values.
pub type Column<T: Plain> { parts: [[T; 32]; 2] }

pub fn Column.filled(value: T) -> Column<T> { Column { parts: [[value; 32]; 2] } }

pub fn Column.set(edit self, department: Int, value: T) {
  @parts[department / 32][department % 32] = value
}

// A line in no department reads the first one's value, which the caller has to ignore.
pub inline fn Column.get(self, department: Words) -> [T; width] {
  var low = [@parts[0][0]; width], high = copy low
  for k in 0..width { low[k] = @parts[0][Int(department[k] & 31)] }
  for k in 0..width { high[k] = @parts[1][Int(department[k] & 31)] }
  for k in 0..width {
    low[k] = if (department[k] & 32) != 0 { high[k] } else { low[k] }
  }

  low
}
