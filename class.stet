// Names one of a heap's n size classes, by its position in the array that the heap was made from.
pub type Class<n> { pub readonly index: Size } where index < n

Class is Equal

pub fn Class.at<n>(index: Size) -> Class<n> {
  require index < n

  Class { index }
}
