// Tally strokes in fives, drawn as if by hand.

data Line { x1: F64, y1: F64, x2: F64, y2: F64 }

// `is_latest` says that the last of these strokes is the one that Undo would remove.
pub view Strokes(count: Int, is_latest: Bool) {
  <span class="strokes" aria-hidden="true">
    for group in 0..count.ceil_div(5) {
      <svg class="five" viewBox="0 0 36 26">
        for index in group * 5..min(group * 5 + 5, count) {
          line = line_for(index)
          <line
            x1={line.x1}
            y1={line.y1}
            x2={line.x2}
            y2={line.y2}
            pathLength="1"
            class.latest={is_latest and index == count - 1}
          />
        }
      </svg>
    }
  </span>
}

// Four strokes stand upright, and the fifth crosses them.
fn line_for(index: Int) -> Line {
  (a, b, c) = (wobble(index, 3), wobble(index, 7), wobble(index, 5))
  if index % 5 == 4 { return Line { x1: 2.0, y1: 19.0 + a, x2: 34.0, y2: 7.0 + b } }

  x = 7.5 + F64(index % 5) * 7.0
  Line { x1: x + a, y1: 3.0 + b, x2: x + c, y2: 23.0 + a }
}

// An offset from -1 to 1 that looks random, but is the same each time that a stroke is drawn.
fn wobble(index: Int, step: Int) -> F64 { F64((index + 1) * step % 11 - 5) / 5.0 }

test "only every fifth stroke lies across the others" {
  across = List.filled_by(12, index => index).filter(index => {
    line = line_for(index)
    line.x2 - line.x1 > 25.0
  })

  expect across == [4, 9]
}
