// Where things are in the window, for the tests that check that nothing is covered.
import test_tabs { BoundingBox }

// Whether no two of these overlap.
pub fn are_apart(boxes: [BoundingBox]) -> Bool {
  boxes.all(box => boxes.count(other => other.overlaps(box)) == 1)
}

pub fn middle_of(box: BoundingBox) -> (F64, F64) { (box.x + box.width / 2, box.y + box.height / 2) }
