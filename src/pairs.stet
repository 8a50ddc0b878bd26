// The shapes that two versions' figures come in.

// The versions as a comparison names them.
pub data Pair<T> { baseline: T, candidate: T }
