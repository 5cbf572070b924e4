// Length classes. Class 0 starts at no length at all, and each class starts where the last one
// ends.
import ./lengths { Length }

// The width of a class, in millimetres.
pub type Width = Int where 10 <= it <= 50

// A larger species gets wider classes, so that its humps cover about as many of them.
pub table width_for(adult_length: Length) -> Width {
  10..=349  => 10
  350..=799 => 20
  else      => 50
}

// A class takes in its lower edge, and leaves its upper edge to the next one.
spec fn is_in_class(length: Int, index: Int, width: Int) -> Bool {
  index * width <= length < (index + 1) * width
}

pub fn class_of(length: Length, width: Width) -> Size {
  // Every fish falls in exactly one class.
  claim is_in_class(length, result, width)
  claim every other: Int {
    if is_in_class(length, other, width) { other == result }
  }

  length / width
}

// Returns how many fish are in each class, from class 0 to that of the longest fish.
pub fn count_by_class(lengths: [Length], width: Width) -> List<Size> {
  claim every length in lengths { class_of(length, width) < result.size }
  claim every index in 0..result.size {
    result[index] == lengths.count(length => class_of(length, width) == index)
  }

  // No fish is lost, and none is counted twice.
  claim result.sum() == lengths.size

  longest = lengths.max() else return []
  var counts = List.filled(class_of(longest, width) + 1, Size(0))
  for length in lengths { counts[class_of(length, width)] += 1 }

  counts
}
