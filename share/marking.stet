// How many other amendments a proposer may mark as alternatives to their own.
pub const max_marks = 20
