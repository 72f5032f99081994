// The hinges that the bench builds. All take the same parts, but the tighter ones pay more.
import json { Json }
import ./drawing { Limits }

// End play is the room along the shaft, and clearance is the room around it.
pub type Gap = end_play | clearance
pub Gap is Json

// A hinge earns `reward` if it fits, and costs `penalty` if it's shipped and doesn't.
pub table Design | reward: Int | penalty: Int {
  gatewing       | 20          | 60
  larkspur       | 40          | 80
  stargazer      | 80          | 120
}

pub Design is Json

// A hinge binds below its window, and rattles above it.
pub table window(design: Design, gap: Gap) -> Limits {
  :gatewing  | :end_play  => Limits { low: 20, high: 100 }
  :gatewing  | :clearance => Limits { low: 12, high: 52 }
  :larkspur  | :end_play  => Limits { low: 38, high: 82 }
  :larkspur  | :clearance => Limits { low: 20, high: 44 }
  :stargazer | :end_play  => Limits { low: 50, high: 70 }
  :stargazer | :clearance => Limits { low: 26, high: 38 }
}
