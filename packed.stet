// A tree as one list of its nodes, with each branch followed by its left half and then its right.
// So "(3,(2,0))" is a branch, 3, a branch, 2 and 0.
//
// JavaScript's and Wasm's stacks hold only a few thousand calls, or fewer. A list can be walked,
// compared and hashed without any recursion, however deep its tree is.

must only panic explicitly

import ./model/layout { first_tree, nodes_of }
import ./model/tree { Tree }

pub type Node<T: Plain + Equal> = branch | leaf(T)

// Two leaves with the same value are never kept as a branch's halves, so `==` compares the values.
pub type Packed<T: Plain + Equal> { storage: Storage<T> }
  claim first_tree(@storage.nodes()) is some(tree) and @storage.nodes() == nodes_of(tree)
  claim @storage is :one(_) or @storage.nodes().size > 1

Packed is Equal

// A lone leaf needs no allocation, and the copies of a larger tree share one list.
type Storage<T: Plain + Equal> = one([Node<T>; 1]) | many(Frozen<List<Node<T>>>)

fn Storage.nodes(self) -> [Node<T>] {
  match self {
    :one(nodes) => nodes[..]
    :many(nodes) => nodes.value[..]
  }
}

// The claims of the code that uses a packed tree are written in terms of this.
pub spec fn Packed.tree(self) -> Tree<T> { first_tree(@storage.nodes()) else never }

pub fn Packed.flat(value: T) -> Packed<T> { Packed { storage: :one([:leaf(value)]) } }

// Returns the value of a tree that doesn't branch.
pub fn Packed.value(self) -> T? {
  if @storage is :one([:leaf(value)]) { value } else { none }
}

// A tree, or any subtree of one, that's borrowed.
pub type View<T: Plain + Equal> { pub readonly nodes: [Node<T>] }

pub fn Packed.view(self) -> View<T> { View { nodes: @storage.nodes() } }

// Walks over a tree from left to right. It's always at the top of a subtree, which it can enter or
// pass. It can enter a leaf too, so that trees of different shapes can be walked side by side.
pub type Cursor<T: Plain + Equal> {
  nodes: [Node<T>],
  pub readonly at: Size = 0,
  repeats: Int = 0,  // How many more times the leaf at `at` stands for a half of itself.
}

pub fn View.cursor(self) -> Cursor<T> { Cursor { nodes: @nodes } }

pub fn Packed.cursor(self) -> Cursor<T> { @view().cursor() }

pub fn Cursor.is_done(self) -> Bool { @at == @nodes.size }

pub fn Cursor.node(self) -> Node<T> { @nodes[@at] }

// Moves to the subtree's left half, and its right half comes next.
pub fn Cursor.enter(edit self) {
  if @node() is :branch { @at += 1 } else { @repeats += 1 }
}

// Moves past the subtree, and returns it.
pub inline fn Cursor.pass(edit self) -> View<T> {
  start = @at
  end = if @node() is :branch { subtree_end(@nodes, start) } else { start + 1 }
  if @repeats > 0 { @repeats -= 1 } else { @at = end }
  View { nodes: @nodes[start..end] }
}

// A subtree ends once it has more leaves than branches.
fn subtree_end<T: Plain + Equal>(nodes: [Node<T>], start: Size) -> Size {
  var end = start, missing = 1
  while missing > 0 and end < nodes.size {
    missing += if nodes[end] is :branch { 1 } else { -1 }
    end += 1
  }

  end
}

// Makes a tree from left to right, in the order that a cursor walks one.
pub type Builder<T: Plain + Equal> { pub readonly nodes: List<Node<T>> }

// `room` is how many nodes to allocate for at first.
pub fn Builder.new(room: Size) -> Builder<T> {
  var nodes = List<Node<T>>()
  nodes.reserve(room)
  Builder { nodes }
}

// The next two subtrees will be this branch's halves.
pub fn Builder.add_branch(edit self) { @nodes.push(:branch) }

// Halves that are alike become one leaf, which may be like its own neighbor in turn.
pub inline fn Builder.add_leaf(edit self, value: T) {
  while @left_leaf() == value { @remove_left_leaf() }
  @nodes.push(:leaf(value))
}

pub inline fn Builder.add(edit self, subtree: View<T>) {
  if subtree.nodes is [:leaf(value)] { @add_leaf(value) } else { @nodes.extend(subtree.nodes) }
}

// If the next subtree is a right half, and the left one is a leaf, returns that leaf's value.
pub fn Builder.left_leaf(self) -> T? {
  if @nodes is [.., :branch, :leaf(value)] { value } else { none }
}

// Removes that leaf and its branch, so that the next subtree takes the place of both halves.
pub fn Builder.remove_left_leaf(edit self) { @nodes.truncate(@nodes.size - 2) }

// Puts a subtree in place of one of a finished tree's leaves. It mustn't be like its new neighbor.
pub fn Builder.replace_leaf(edit self, at: Size, subtree: [Node<T>]) {
  if subtree is [only] {
    @nodes[at] = only
  } else {
    @nodes = @nodes[..at] + subtree + @nodes[at + 1..]
  }
}

pub fn Builder.finish(take self) -> Packed<T> {
  Packed { storage: if @nodes is [only] { :one([only]) } else { :many(Frozen.of(@nodes)) } }
}
