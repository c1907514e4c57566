// The light that a scan was made in. It changes too slowly to be mistaken for any of the pattern.
import ../vector { Vector }
import ./field { Field }

// The light is a cubic surface. These are its terms' degrees, across and down.
const terms = [(0, 0), (1, 0), (0, 1), (2, 0), (1, 1), (0, 2), (3, 0), (2, 1), (1, 2), (0, 3)]

// Replaces each node's own shade with the slow light that most of them agree on, and trusts a
// node half as much if it's off that by the fraction `doubtful`.
pub fn keep_slow_light(edit field: Field, doubtful: F64) {
  shapes = terms.map(((across, down)) => List.filled_by(field.nodes.size, at => {
    Vector { x, y } = field.center(at)
    legendre(across, 2.0 * x / F64(field.shape.width) - 1.0)
      * legendre(down, 2.0 * y / F64(field.shape.height) - 1.0)
  }))

  for channel in 0..field.shape.channels {
    seen = field.nodes.map(node => F64(node.shade[channel]).ln())
    var rest = copy seen

    // The terms are nearly independent, so they can be fitted in turn. Each round gives less weight
    // to a node that's far from the surface, such as a label's.
    for likely_miss in [0.5, 0.2, 0.1, 0.05, 0.05] {
      weights = List.filled_by(rest.size, at => {
        field.nodes[at].trust / (1.0 + (rest[at] / likely_miss).powi(2)).powi(2)
      })

      for shape in shapes {
        var along = 0.0, size = 1e-9
        for at, weight in weights {
          along += weight * shape[at] * rest[at]
          size += weight * shape[at] * shape[at]
        }

        for at, edit miss in rest { miss -= along / size * shape[at] }
      }
    }

    for at, edit node in field.nodes {
      node.shade[channel] = F32((seen[at] - rest[at]).exp())
      node.trust /= 1.0 + (rest[at] / doubtful).powi(4)
    }
  }
}

// The last nodes are beyond the picture, where a cubic would run wild.
fn legendre(degree: Int, place: F64) -> F64 {
  x = min(place, 1.0)
  match degree {
    0 => 1.0
    1 => x
    2 => 1.5 * x * x - 0.5
    else => (2.5 * x * x - 1.5) * x
  }
}
