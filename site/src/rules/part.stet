import json { Json }

// The parts of the bear, clockwise from the top. Left and right are as you see them.
pub table Part | label: Str {
  head         | "Head"
  right_arm    | "Right arm"
  right_leg    | "Right leg"
  tummy        | "Tummy"
  left_leg     | "Left leg"
  left_arm     | "Left arm"
}

pub Part is Json
