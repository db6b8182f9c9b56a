import ./testing/samples { span }

expect Passage(32, 62, 64) == span(33, 63)
expect Passage(48, 63, 64) == span(49, 128)
expect Passage(0, 15, 16) == whole_tune
