// The queue in which segments wait to lead a stage.

import ./bound { one }
import ./sizing { Harm }

// Less than one bad outcome, in billionths.
pub type PartOfATurn = Int where 0 <= it < one

// `segment` is a position in the listed order. `led_with` adds up what remained of the allowance
// before each stage that the segment has led in this turn.
pub data Place { segment: Size, led_with: PartOfATurn }

// Returns the listed order, with its front moved to the back this many times.
pub fn rotated(segments: Size, moves: Size) -> List<Place> {
  require segments > 0

  front = moves % segments
  List.filled_by(segments, at => Place {
    segment: if at < segments - front { front + at } else { front + at - segments },
    led_with: 0,
  })
}

// Records that the segment at this position in the queue led a stage, and sends it to the back if
// its turn is over.
pub fn lead(edit queue: List<Place>, at: Size, remaining: Harm) {
  require at < queue.size

  led_with = queue[at].led_with + remaining
  if led_with < one {
    queue[at].led_with = Int(led_with)
  } else {
    finished = queue.remove(at)
    queue.push(Place { ..finished, led_with: 0 })
  }
}

// Whether the queue holds each of this many segments once.
pub fn has_each_once(queue: [Place], segments: Size) -> Bool {
  queue.size == segments
    and (every i, place in queue {
      place.segment < segments and every j in 0..i { queue[j].segment != place.segment }
    })
}
