// The five beaches, and the waves that each one gets.
import json { Json }
import ./sea { Mark, Surf }

pub table Beach | label: Str      | blurb: Str {
  cove          | "Laundry Cove"  | "Kind, even waves. A good place to learn."
  suds          | "Suds Bay"      | "Low and foamy. There's little slope, but the crests push hard."
  washboard     | "The Washboard" | "The wind has ribbed the water, and every rib can trip a nose."
  mangle        | "The Mangle"    | "Tall, steep and quick. The drop is most of the trouble."
  rinse         | "Long Rinse"    | "A gentle face that fades for ninety meters. Drag decides it."
}

pub Beach is Json

pub fn Beach.surf(self) -> Surf {
  match self {
    :cove => Surf {
      speed: 3.8,
      heights: [0.9, 1.05, 0.95],
      face_length: 3.6,
      push: 0.72,
      marks: fading(0.3, 54.0),
      shore: 54.0,
    }
    :suds => Surf {
      speed: 3.8,
      heights: [0.6, 0.65, 0.7],
      face_length: 3.0,
      push: 0.86,
      marks: fading(0.4, 54.0),
      shore: 54.0,
    }
    :washboard => Surf {
      speed: 4.0,
      heights: [0.9, 1.1, 1.0],
      face_length: 3.8,
      push: 0.72,
      chop: 0.18,
      marks: fading(0.4, 64.0),
      shore: 64.0,
    }
    :mangle => Surf {
      speed: 4.6,
      heights: [1.3, 1.6, 1.5],
      face_length: 3.1,
      push: 0.72,
      marks: fading(0.4, 64.0),
      shore: 64.0,
    }
    :rinse => Surf {
      speed: 4.4,
      heights: [1.1, 1.25, 1.35],
      face_length: 5.0,
      push: 0.7,
      marks: fading(0.3, 94.0),
      shore: 94.0,
    }
  }
}

// A wave stands tallest where the board waits. It fades to `last_share` of that, and dies on
// the sand.
fn fading(last_share: F64, shore: F64) -> List<Mark> {
  [
    Mark { x: -20.0, share: 0.6 },
    Mark { x: 0.0, share: 1.0 },
    Mark { x: 12.0, share: 1.0 },
    Mark { x: shore - 4.0, share: last_share },
    Mark { x: shore + 2.0, share: 0.0 },
  ]
}
