// Beats are counted from 1 here, as they are on the page.
pub fn span(from: Int, to: Int) -> Passage { Passage { first: from - 1, last: to - 1 } }

expect Passage(32, 62, 64) == span(33, 63)
expect Passage(48, 63, 64) == span(49, 128)
expect Passage(0, 15, 16) == whole_tune
