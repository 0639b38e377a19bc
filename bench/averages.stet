// Sums up the results of several runs.

pub fn average(numbers: [F64]) -> F64 { numbers.sum() / F64(numbers.size) }

pub fn root_mean_square(errors: [F64]) -> F64 { average(errors.map(error => error * error)).sqrt() }

expect average([1.0, -7.0]) == -3.0
expect root_mean_square([1.0, -7.0]) == 5.0
