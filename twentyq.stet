// Finds the faulty call in a recorded computation, by asking whether selected results are right.

pub module

import ./recording

pub type Call<V: Key + Copy + Owned> = recording.Call<V>
pub type Recording<V: Key + Copy + Owned> = recording.Recording<V>
pub type NotATree = recording.NotATree
