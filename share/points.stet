// What an answer can score. The server scores by these, and the page explains them.
pub const biggest_group = 5
pub const other_match = 2
pub const right_and_alone = 5
