// What a model or a store may do to any layout's vectors.

pub fn average(vectors: [List<F64>]) -> List<F64> {
  List.filled_by(vectors[0].size, at => vectors.sum(vector => vector[at]) / F64(vectors.size))
}

// Returns the vector as it is after being stored in 32-bit floats.
pub fn narrowed(vector: [F64]) -> List<F64> { vector.map(cell => F64(F32(cell))) }
