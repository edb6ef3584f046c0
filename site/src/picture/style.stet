// The choices that a person has in how the maze is drawn.
import ./palette { Coloring }

pub table Emphasis | label: Str        | cloth_brightness: F32 {
  both             | "Quilt and crowd" | 1
  quilt            | "Just the quilt"  | 1.2
  crowd            | "Lights low"      | 0.06
}

pub data Style { emphasis: Emphasis = :both, coloring: Coloring = :kaleidoscope }
