// A tree as one list of its nodes, with each branch followed by its left half and then its right.
// So "(3,(2,0))" is a branch, 3, a branch, 2 and 0.
//
// JavaScript's and Wasm's stacks hold only a few thousand calls, or fewer. A list can be walked,
// compared and hashed without any recursion, however deep its tree is.

must only panic explicitly

import ./model/layout { first_tree, nodes_of }
import ./model/tree { Tree }

pub type Node<T: Plain + Equal> = branch | leaf(T)

// Two leaves with the same value are never kept as a branch's halves, so `==` compares the values.
pub type Packed<T: Plain + Equal> { storage: Storage<T> }
  claim first_tree(@storage.nodes()) is some(tree) and @storage.nodes() == nodes_of(tree)

Packed is Equal

// A lone leaf needs no allocation, and the copies of a larger tree share one list.
type Storage<T: Plain + Equal> = one(T) | many(Frozen<Branched<T>>)
type Branched<T: Plain + Equal> = List<Node<T>> where it.size > 1

spec fn Storage.nodes(self) -> [Node<T>] {
  match self {
    :one(value) => [:leaf(value)]
    :many(nodes) => nodes.value
  }
}

// The claims of the code that uses a packed tree are written in terms of this.
pub spec fn Packed.tree(self) -> Tree<T> { first_tree(@storage.nodes()) else never }

pub fn Packed.flat(value: T) -> Packed<T> { Packed { storage: :one(value) } }

// Returns the value of a tree that doesn't branch.
pub fn Packed.value(self) -> T? {
  if @storage is :one(value) { value } else { none }
}

// Returns the values of the two halves, if neither of them branches. One or two devices have no
// other trees, and a cursor and a builder would take several times as long as the work on them.
pub inline fn Packed.pair(self) -> (T, T)? {
  match @storage {
    :one(value) => (value, value)
    :many(nodes) if nodes.value is [_, :leaf(left), :leaf(right)] => (left, right)
    :many(_) => none
  }
}

pub inline fn Packed.of_pair(left: T, right: T) -> Packed<T> {
  if left == right { return Packed.flat(left) }
  Packed { storage: :many(Frozen.of([:branch, :leaf(left), :leaf(right)])) }
}

// A tree, or any subtree of one, that's borrowed.
pub type View<T: Plain + Equal> { pub readonly top: Node<T>, pub readonly below: [Node<T>] }

pub fn Packed.view(self) -> View<T> {
  match @storage {
    :one(value) => View { top: :leaf(value), below: [] }
    :many(nodes) => View { top: :branch, below: nodes.value[1..] }
  }
}

// How many nodes the tree has.
pub fn View.size(self) -> Size { 1 + @below.size }

// Walks over a tree from left to right. It's always at the top of a subtree, which it can enter or
// pass. It can enter a leaf too, so that trees of different shapes can be walked side by side.
pub type Cursor<T: Plain + Equal> {
  pub readonly node: Node<T>,
  pub readonly at: Size = 0,  // That node's index, so the one after it is `below[at]`.
  below: [Node<T>],
  repeats: Int = 0,  // How many more times a leaf that was entered stands for a half of itself.
}

pub fn View.cursor(take self) -> Cursor<T> { Cursor { node: @top, below: @below } }

pub fn Packed.cursor(self) -> Cursor<T> { @view().cursor() }

pub fn Cursor.is_done(self) -> Bool { @at > @below.size }

// Moves to the subtree's left half, and its right half comes next.
pub inline fn Cursor.enter(edit self) {
  if @node is :branch {
    @node = @below[@at]
    @at += 1
  } else {
    @repeats += 1
  }
}

// Moves past the subtree, and returns it.
pub inline fn Cursor.pass(edit self) -> View<T> {
  end = if @node is :branch { halves_end(@below, @at) } else { @at }
  subtree = View { top: @node, below: @below[@at..end] }
  if @repeats > 0 {
    @repeats -= 1
  } else {
    if end < @below.size { @node = @below[end] }
    @at = end + 1
  }

  subtree
}

// Returns where a branch's two halves end. Each branch inside them adds two more nodes. This is
// most of what an event does with a wide history, so it reads them in pairs, with no test to
// mispredict.
fn halves_end<T: Plain + Equal>(nodes: [Node<T>], start: Size) -> Size {
  var at = start, end = start + 2
  while at < end {
    end += 2 * (Int(nodes[at] is :branch) + Int(nodes[at + 1] is :branch))
    at += 2
  }

  end
}

// Makes a tree from left to right, in the order that a cursor walks one.
pub type Builder<T: Plain + Equal> { pub readonly nodes: List<Node<T>> }

// `room` is how many nodes to allocate for at first.
pub fn Builder.new(room: Size) -> Builder<T> {
  var nodes = List<Node<T>>()
  nodes.reserve(room)
  Builder { nodes }
}

// The next two subtrees will be this branch's halves.
pub fn Builder.add_branch(edit self) { @nodes.push(:branch) }

// Halves that are alike become one leaf, which may be like its own neighbor in turn.
pub inline fn Builder.add_leaf(edit self, value: T) {
  while @left_leaf() == value { @remove_left_leaf() }
  @nodes.push(:leaf(value))
}

pub inline fn Builder.add(edit self, subtree: View<T>) {
  if subtree.top is :leaf(value) { return @add_leaf(value) }
  @nodes.push(:branch)
  @nodes.extend(subtree.below)
}

// If the next subtree is a right half, and the left one is a leaf, returns that leaf's value.
pub fn Builder.left_leaf(self) -> T? {
  if @nodes is [.., :branch, :leaf(value)] { value } else { none }
}

// Removes that leaf and its branch, so that the next subtree takes the place of both halves.
pub fn Builder.remove_left_leaf(edit self) { @nodes.truncate(@nodes.size - 2) }

// Puts a subtree in place of one of a finished tree's leaves. It mustn't be like its new neighbor.
pub fn Builder.replace_leaf(edit self, at: Size, subtree: View<T>) {
  @nodes[at] = subtree.top
  if subtree.top is :branch { @nodes.replace_range(at + 1, at + 1, copy subtree.below) }
}

pub fn Builder.finish(take self) -> Packed<T> {
  if @nodes is [:leaf(value)] { return Packed.flat(value) }
  Packed { storage: :many(Frozen.of(@nodes)) }
}
