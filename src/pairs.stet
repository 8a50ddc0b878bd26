// The shapes that two versions' figures come in.

// The versions as a comparison names them.
pub data Pair<T> { baseline: T, candidate: T }

// The same versions, when the question is about one of them.
pub data Contest<T> { own: T, rival: T }

pub fn Pair.for_baseline(take self) -> Contest<T> { Contest { own: @baseline, rival: @candidate } }

pub fn Pair.for_candidate(take self) -> Contest<T> { Contest { own: @candidate, rival: @baseline } }

pub fn Contest.for_rival(take self) -> Contest<T> { Contest { own: @rival, rival: @own } }
