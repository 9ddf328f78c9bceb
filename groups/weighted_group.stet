// The answer to a question about the heaviest group.

// The weight is an i128 so that no sum of Ints can overflow it.
pub data WeightedGroup { members: List<Int>, weight: i128 }
