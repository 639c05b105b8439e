// Keeps the vertices of unfinished lines. One line may wind over the whole map, so only its two
// ends are held in memory, and the rest is a chain of chunks in a scratch file.
import file_changes
import io
import ./squares { Vertex }

const max_held = 64

// A chunk is the next one's place and size, and then its own vertices.
const link_size = 16
const vertex_size = 16

pub type Store { file: io.File, size: Size = 0 }

// The scratch file goes on the disk that holds `folder`.
pub fn Store.new(folder: Path) -> Store { Store { file: file_changes.create_unnamed(folder) } }

data Chunk { at: Size, size: Size }
data Chain { first: Chunk, last: Chunk }

// Its vertices are those of `front` in reverse, then those of `chain`, and then those of `back`.
pub type Trail { front: List<Vertex> = [], chain: Chain? = none, back: List<Vertex> = [] }
  // However long a line is, it holds no more vertices than this in memory.
  claim @front.size + @back.size <= 128
  claim @front.size <= max_held and @back.size <= max_held

pub fn Trail.new(first: Vertex, second: Vertex) -> Trail { Trail { back: [first, second] } }

pub fn Trail.push_front(edit self, vertex: Vertex, edit store: Store) {
  if @front.size == max_held {
    @chain = store.linked(store.add(@front.reversed()), @chain)
    @front.clear()
  }

  @front.push(vertex)
}

pub fn Trail.push_back(edit self, vertex: Vertex, edit store: Store) {
  if @back.size == max_held { @store_back(edit store) }
  @back.push(vertex)
}

pub fn Trail.append(edit self, take other: Trail, edit store: Store) {
  for vertex in reverse other.front { @push_back(vertex, edit store) }
  if other.chain is not none {
    @store_back(edit store)
    @chain = store.linked(@chain, other.chain)
  }

  for vertex in other.back { @push_back(vertex, edit store) }
}

fn Trail.store_back(edit self, edit store: Store) {
  @chain = store.linked(@chain, store.add(@back))
  @back.clear()
}

pub fn Trail.each_vertex<E>(self, store: Store, visit: fn(Vertex) fails E | io.Error) {
  for vertex in reverse @front { visit(vertex) }
  if @chain is some(chain) { store.each_vertex(chain, visit) }
  for vertex in @back { visit(vertex) }
}

fn Store.add(edit self, vertices: [Vertex]) -> Chain {
  var bytes = List.filled(link_size, u8(0))
  for vertex in vertices {
    bytes.put_le64(u64.wrap(vertex.x))
    bytes.put_le64(u64.wrap(vertex.y))
  }

  chunk = Chunk { at: @size, size: bytes.size }
  @file.write_at(chunk.at, bytes)
  @size += chunk.size
  Chain { first: chunk, last: chunk }
}

fn Store.linked(self, earlier: Chain?, later: Chain?) -> Chain? {
  head = earlier else return later
  tail = later else return earlier
  link = concat([u64(tail.first.at).le_bytes(), u64(tail.first.size).le_bytes()])
  @file.write_at(head.last.at, link)
  Chain { first: head.first, last: tail.last }
}

fn Store.each_vertex<E>(self, chain: Chain, visit: fn(Vertex) fails E | io.Error) {
  var chunk = chain.first
  loop {
    bytes = @file.read_exact(chunk.at, chunk.size) else fail @file.error(:changed)
    for at in link_size..bytes.size by vertex_size {
      visit(Vertex { x: Int.wrap(bytes.load_le64(at)), y: Int.wrap(bytes.load_le64(at + 8)) })
    }

    if chunk == chain.last { return }
    chunk = Chunk { at: Size(bytes.load_le64(0)), size: Size(bytes.load_le64(8)) }
  }
}
