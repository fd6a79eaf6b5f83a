// The jobs that people have at the court. No role includes another, so that those who book downtime
// can't also approve it.

// `number` is what server/members saves, so it has to stay as it is.
pub table Role  | number: Int {
  technician    | 1
  clerk         | 2
  administrator | 3
}
