// A lesson's list of moves.
import icons { Icon }
import ./rules/lesson { Lesson }
import ./showing
import ./words

pub view Lines(lesson: Lesson) {
  <ul
    class="lines"
    class.over-map={showing.is_night}
    aria-label="Your choices at move {showing.move_number(lesson.id)}"
  >
    for line in lesson.lines {
      <li class={line.winner.name} aria-current={line.move == lesson.made}>
        <Icon name={if line.winner == :sleepers { icons.check } else { icons.x }}/>
        <span>{words.line(lesson.position, line)}</span>
        if line.move == lesson.made { " " <small>"your move"</small> }
      </li>
    }
  </ul>
}
