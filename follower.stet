// Follows a pupil through a known piece, and reports each attempt at each bar.

pub module
