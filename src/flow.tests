test "a supply takes both ways round, and one runs backward through its pipe" {
  pipes = [
    Pipe { from: 0, to: 2, capacity: 3 },
    Pipe { from: 1, to: 0, capacity: 9 },
    Pipe { from: 1, to: 2, capacity: 2 },
  ]
  expect route([5, 0, -7], pipes) == :delivered([3, -2, 2])
  expect route([6, 0, -7], pipes) == :blocked([true, true, false])
}

type Node = Int where 0 <= it < 7
type Supply = Int where -9 <= it <= 5
type Capacity = Int where 0 <= it <= 9

test "any supplies are delivered within the capacities, or some set can't send its own" (
  supplies: [Supply; 7],
  links: List<(Node, Node, Capacity)>,
) {
  pipes = links
    .filter(link => link.0 != link.1)
    .map(((from, to, capacity)) => Pipe { from, to, capacity })
  var left = supplies.map(supply => Int(supply))
  match route(left, pipes) {
    :delivered(flows) => {
      for at, pipe in pipes {
        expect flows[at].abs() <= pipe.capacity
        left[pipe.from] -= flows[at]
        left[pipe.to] += flows[at]
      }

      for node, supply in supplies { expect min(supply, 0) <= left[node] <= 0 }
    }
    :blocked(inside) => {
      way_out = pipes.filter(pipe => inside[pipe.from] != inside[pipe.to])
      to_send = List.filled_by(left.size, node => if inside[node] { left[node] } else { 0 })
      expect to_send.sum() > way_out.sum(pipe => pipe.capacity)
    }
  }
}
