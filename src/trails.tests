import system { FakeDisk }

with Fs, Disk, FileInfo, FileControl = FakeDisk.new()

// The vertices to add at the front of a trail, and at its back.
data Growth { front: u8, back: u8 }
type Growths = List<Growth> where it.size <= 6

fn Trail.vertices(self, store: Store) -> List<Vertex> {
  var found = List<Vertex>()
  @each_vertex(store, vertex => found.push(vertex))
  found
}

// Returns a trail and the list that it stands for. Each `name` gives other vertices.
fn grown(name: Int, growth: Growth, edit store: Store) -> (Trail, List<Vertex>) {
  (start, size) = (Int(growth.front), Int(growth.front) + 2 + growth.back)
  all = List.filled_by(size, at => Vertex { x: at - 99, y: name * -40_000_000_000 })
  var trail = Trail(all[start], all[start + 1])
  for vertex in reverse all[..start] { trail.push_front(vertex, edit store) }
  for vertex in all[start + 2..] { trail.push_back(vertex, edit store) }
  (trail, all)
}

test "trails that are grown and joined at either end agree with plain lists" (growths: Growths) {
  var store = Store(".")
  var (whole, model) = grown(0, Growth { front: 0, back: 0 }, edit store)
  for at, growth in growths {
    var (trail, vertices) = grown(at + 1, growth, edit store)
    if growth.back % 2 == 0 {
      swap(edit whole, edit trail)
      swap(edit model, edit vertices)
    }

    whole.append(trail, edit store)
    model.extend(vertices)
    expect whole.vertices(store) == model
  }
}

test "two trails join in order, whichever of their ends have just been stored" {
  var store = Store(".")
  var (first, vertices) = grown(1, Growth { front: each(0, 65), back: each(0, 62, 63) }, edit store)
  (second, more) = grown(2, Growth { front: each(0, 64, 65, 200), back: each(0, 63) }, edit store)
  first.append(second, edit store)
  expect first.vertices(store) == vertices + more
}
