type Which = Int where 0 <= it < 5
type Step = join(Which) | remove(Which) | leave

test "a line agrees with a plain list" (steps: List<Step>) {
  var line = Line(), plain = List<Int>()
  for _ in 0..5 { line.add_home() }
  for step in steps {
    match step {
      :join(home) => {
        line.join(home)
        plain.push_unique(home)
      }
      :remove(home) => {
        line.remove(home)
        plain.retain(other => other != home)
      }
      :leave => expect line.leave() == if plain.is_empty() { none } else { some(plain.remove(0)) }
    }

    var rest = copy line
    for home in plain { expect rest.leave() == home }
    expect rest.leave() is none
  }
}
