// A note in a chord's panel, with the number of threads that are on it.

pub view NoteCount(name: Str, count: Int) {
  <span class.missing={count == 0}>{name} " " <small>"×{count}"</small></span>
}
