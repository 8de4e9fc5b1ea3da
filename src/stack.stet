// A stack that's quick to copy and then change, because copies share all but its top few items.

const chunk_size = 64

pub type Stack<T: Copy + Owned + Equal> { chunks: Frozen<List<Frozen<List<T>>>>, top: List<T> }
  claim every chunk in @chunks.value { chunk.value.size > 0 }

pub fn Stack.new() -> Stack<T> { Stack { chunks: Frozen.of([]), top: [] } }

// From the bottom to the top.
pub spec fn Stack.items(self) -> [T] { @chunks.value.flat_map(chunk => chunk.value) + @top }

pub fn Stack.push(edit self, take item: T) {
  claim @items() == (old self).items() + [item]

  @top.push(item)
  if @top.size == chunk_size {
    chunk = Frozen.of(replace(edit @top, []))
    @chunks.edit_value(chunks => chunks.push(chunk))
  }
}

pub fn Stack.pop(edit self) -> T? {
  claim if result is some(item) {
    (old self).items() == @items() + [item]
  } else {
    @items().is_empty() and identical(self, old self)
  }

  if @top.is_empty() {
    @top = (try @chunks.edit_value(chunks => chunks.pop())).value
  }

  @top.pop()
}

// Visits the items from the bottom to the top.
pub fn Stack.for_each(self, visit: fn(T)) {
  for chunk in @chunks.value {
    for item in chunk.value { visit(item) }
  }

  for item in @top { visit(item) }
}

test "a stack acts as a list does, across chunks" (runs: List<i8>) {
  var stack = Stack<Int>(), list = List<Int>()
  for run in runs {
    for _ in 0..-Int(run) { expect stack.pop() == list.pop() }
    for item in 0..Int(run) {
      stack.push(item)
      list.push(item)
    }
  }

  var visited = List<Int>()
  stack.for_each(item => visited.push(item))
  expect visited == list
}
