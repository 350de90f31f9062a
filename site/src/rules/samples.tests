// Small frames that several files' tests use.
import ./frame { Frame }
import ./rigidity { Bar, Joint }

pub fn foot(x: Int) -> Joint { Joint { x, y: 0, is_foot: true } }
pub fn pin(x: Int, y: Int) -> Joint { Joint { x, y } }
pub fn bar(from: Int, to: Int) -> Bar { Bar { from, to } }

pub fn built(joints: [Joint], pairs: [(Int, Int)]) -> Frame {
  var frame = Frame(joints)
  for (from, to) in pairs { frame = frame.with_bar(bar(from, to)) }
  frame
}

// 3 -- 2
// |    |
// 0    1
pub fn square() -> Frame {
  built([foot(0), foot(100), pin(100, 100), pin(0, 100)], [(0, 3), (1, 2), (2, 3)])
}

// 5 -- 4
// |    |
// 3 -- 2
// |    |
// 0    1
pub fn tower() -> Frame {
  joints = [foot(0), foot(100), pin(104, 100), pin(-3, 95), pin(98, 190), pin(2, 200)]
  built(joints, [(0, 3), (1, 2), (2, 3), (2, 4), (3, 5), (4, 5)])
}
