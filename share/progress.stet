// How far along a job and each of its colors are.

pub table Progress | label: Str {
  ready            | "Ready"
  to_expose        | "To expose"
  to_coat          | "To coat"
  to_take          | "To take"
  to_reuse         | "To reuse"
  to_wash          | "To wash out"
  due_back         | "Due back"
  missing          | "No screen"
}

pub table Readiness | label: Str         | tone: Literal {
  ready             | "Ready for press"  | "success"
  preparing         | "In the darkroom"  | "primary"
  needs_washing     | "Needs a washout"  | "warning"
  due_back          | "Screens due back" | ""  // It's left gray, since it's no alarm.
  short             | "Short of screens" | "danger"
}
