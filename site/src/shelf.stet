// The book that the page has open.
import ./rules/example

pub var current = example.build() catch _ { panic("the example is a valid book") }
