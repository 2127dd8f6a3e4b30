// Sends supplies through a network of pipes, by the push-relabel method. graph's max_flow won't do,
// since a large plate's capacities don't fit in its u32.

// A pipe carries up to its capacity, either way.
pub data Pipe { from: Size, to: Size, capacity: Int }

pub type Routing =
  // What each pipe carries, which is negative if it runs backward.
  | delivered(List<Int>)
  // Whether each node is in a set that has more to send than the pipes out of it can carry.
  | blocked(List<Bool>)

// A node with a positive supply has to send all of it. One with a negative supply can take up to
// that much.
pub fn route(take supplies: List<Int>, pipes: [Pipe]) -> Routing {
  var network = Network.of(supplies, pipes)
  loop {
    waiting = network.survey()
    if waiting.is_empty() { break }
    network.drain(waiting)
  }

  if network.excess.any(amount => amount > 0) {
    return :blocked(network.heights.map(height => height == network.cut_off()))
  }

  :delivered(
    List.filled_by(pipes.size, at => pipes[at].capacity - network.arcs[network.forward[at]].room)
  )
}

// One way through a pipe. `back` is the other way's position.
data Arc { to: Size, back: Size, room: Int }

data Network {
  // The arcs out of a node run from its entry in `starts` to the next node's.
  arcs: List<Arc>,
  starts: List<Size>,
  // The arc that runs forward through each pipe.
  forward: List<Size>,
  excess: List<Int>,
  // Each node is at least this many steps from one that can take more.
  heights: List<Int> = [],
}

fn Network.of(take supplies: List<Int>, pipes: [Pipe]) -> Network {
  var starts = List.filled(supplies.size + 1, Size(0))
  for pipe in pipes {
    starts[pipe.from] += 1
    starts[pipe.to] += 1
  }

  // Each node's arcs are filled in from their end, which leaves `starts` at their start.
  for node in 0..supplies.size { starts[node + 1] += starts[node] }
  var arcs = List.filled(2 * pipes.size, Arc { to: 0, back: 0, room: 0 }), forward = List<Size>()
  for pipe in pipes {
    starts[pipe.from] -= 1
    starts[pipe.to] -= 1
    (out, back) = (starts[pipe.from], starts[pipe.to])
    arcs[out] = Arc { to: pipe.to, back, room: pipe.capacity }
    arcs[back] = Arc { to: pipe.from, back: out, room: pipe.capacity }
    forward.push(out)
  }

  Network { arcs, starts, forward, excess: supplies }
}

// The height of a node that has no way to one that can take more.
fn Network.cut_off(self) -> Int { @excess.size }

// Makes the heights exact, and returns the nodes that can pass on an excess, highest first.
fn Network.survey(edit self) -> List<Size> {
  @heights = @excess.map(amount => if amount < 0 { 0 } else { @cut_off() })
  var reached = List<Size>(), done = 0
  for node, amount in @excess {
    if amount < 0 { reached.push(node) }
  }

  while done < reached.size {
    node = reached[done]
    done += 1
    for arc in @arcs[@starts[node]..@starts[node + 1]] {
      if @heights[arc.to] == @cut_off() and @arcs[arc.back].room > 0 {
        @heights[arc.to] = @heights[node] + 1
        reached.push(arc.to)
      }
    }
  }

  reached.filter(node => @excess[node] > 0).reversed()
}

// Pushes excess downhill. The heights grow stale, so this stops once it has done about as much work
// as another survey takes.
fn Network.drain(edit self, take waiting: List<Size>) {
  var done = 0
  while done < waiting.size and done < @excess.size {
    @discharge(waiting[done], edit waiting)
    done += 1
  }
}

// Passes on all of a node's excess, and raises the node whenever it has no way down.
fn Network.discharge(edit self, node: Size, edit waiting: List<Size>) {
  while @heights[node] < @cut_off() {
    var raised = @cut_off()
    for at in @starts[node]..@starts[node + 1] {
      Arc { to, back, room } = @arcs[at]
      if room == 0 { continue }
      if @heights[to] >= @heights[node] {
        raised = min(raised, @heights[to] + 1)
        continue
      }

      amount = min(@excess[node], room)
      @arcs[at].room -= amount
      @arcs[back].room += amount
      @excess[node] -= amount
      @excess[to] += amount
      if 0 < @excess[to] <= amount { waiting.push(to) }
      if @excess[node] == 0 { return }
    }

    @heights[node] = raised
  }
}
