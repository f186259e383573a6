// Reranks a picker's candidates from what its user chose after typing similar queries.

pub module
