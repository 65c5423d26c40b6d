// Where things are in the window, for the tests that check that nothing is covered.
import test_tabs { BoundingBox }

// Whether no two of these overlap.
pub fn are_apart(boxes: [BoundingBox]) -> Bool {
  boxes.all(box => boxes.count(other => other.overlaps(box)) == 1)
}
