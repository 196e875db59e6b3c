// The benchmarks' sample of an element that's wider than a number.
pub data Point { x: F32, y: F32, z: F32 }
pub Point is vector
