// A tree as one list of its nodes, with each branch followed by its left half and then its right.
// So "(3,(2,0))" is a branch, 3, a branch, 2 and 0.
//
// JavaScript's and Wasm's stacks hold only a few thousand calls, or fewer. A list can be walked,
// compared and hashed without any recursion, however deep its tree is.

must only panic explicitly

import ./model/layout { Draft, Forest, branches_in, first_tree, grafted, nodes_of, top_of }
import ./model/tree { Tree }

pub type Node<T: Plain + Equal> = branch | leaf(T)

// Two leaves with the same value are never kept as a branch's halves, so `==` compares the values.
pub type Packed<T: Plain + Equal> { storage: Storage<T> }
  claim first_tree(@storage.nodes()) is some(tree) and @storage.nodes() == nodes_of(tree)

Packed is Equal

// A lone leaf needs no allocation, and the copies of a larger tree share one list.
type Storage<T: Plain + Equal> = one(T) | many(Frozen<Branched<T>>)
type Branched<T: Plain + Equal> = List<Node<T>> where it.size > 1

spec fn Storage.nodes(self) -> [Node<T>] {
  match self {
    :one(value) => [:leaf(value)]
    :many(nodes) => nodes.value
  }
}

// The claims of the code that uses a packed tree are written in terms of this.
pub spec fn Packed.tree(self) -> Tree<T> {
  opaque

  first_tree(@storage.nodes()) else never
}

pub fn Packed.flat(value: T) -> Packed<T> {
  claim result.tree() == :flat(value)

  Packed { storage: :one(value) }
}

// Returns the value of a tree that doesn't branch.
pub fn Packed.value(self) -> T? {
  claim result == if @tree() is :flat(value) { value } else { none }

  if @storage is :one(value) { value } else { none }
}

// Returns the values of the two halves, if neither of them branches. One or two devices have no
// other trees, and a cursor and a builder would take several times as long as the work on them.
pub inline fn Packed.pair(self) -> (T, T)? {
  claim if result is some((left, right)) { @tree() == Tree.of_halves(:flat(left), :flat(right)) }

  match @storage {
    :one(value) => (value, value)
    :many(nodes) if nodes.value is [_, :leaf(left), :leaf(right)] => (left, right)
    :many(_) => none
  }
}

pub inline fn Packed.of_pair(left: T, right: T) -> Packed<T> {
  claim result.tree() == Tree.of_halves(:flat(left), :flat(right))

  if left == right { return Packed.flat(left) }
  Packed { storage: :many(Frozen.of([:branch, :leaf(left), :leaf(right)])) }
}

// A tree, or any subtree of one, that's borrowed.
pub type View<T: Plain + Equal> {
  pub readonly top: Node<T>,
  pub readonly below: [Node<T>],
  pub readonly tree: ProofOnly<Tree<T>>,
}
  claim @top == top_of(@tree) and @below == nodes_of(@tree)[1..]

pub fn Packed.view(self) -> View<T> {
  claim result.tree == @tree()

  match @storage {
    :one(value) => View { top: :leaf(value), below: [], tree: proof_only(@tree()) }
    :many(nodes) => View { top: :branch, below: nodes.value[1..], tree: proof_only(@tree()) }
  }
}

// How many nodes the tree has.
pub fn View.node_count(self) -> Size {
  claim result == @tree.node_count()

  1 + @below.size
}

// Walks over a tree from left to right. It's always at the top of a subtree, which it can enter or
// pass. It can enter a leaf too, so that trees of different shapes can be walked side by side.
pub type Cursor<T: Plain + Equal> {
  pub readonly node: Node<T>,
  pub readonly at: Size = 0,  // That node's index, so the one after it is `below[at]`.
  below: [Node<T>],
  pub readonly repeats: Int = 0,  // How many more times a leaf that was entered stands for a half.
  pub readonly pending: ProofOnly<Forest<T>>,
}
  claim @repeats >= 0 and @at <= @below.size + 1
  claim @pending.lies_in(if @at > @below.size { [] } else { [@node] + @below[@at..] }, @repeats)
  claim if @pending is :more(tree, _) {
    @at <= @below.size and @node == top_of(tree)
  } else {
    @at > @below.size
  }

// This falls with each step of up to three cursors, so long as they only enter their subtrees when
// one of those is a branch.
pub spec fn Cursor.work(self) -> Int {
  claim result >= 0

  4 * (@below.size + 1 - @at) + @repeats
}

pub fn View.cursor(take self) -> Cursor<T> {
  claim result.pending == :more(@tree, :empty) and result.at == 0 and result.repeats == 0
  claim result.work() == 4 * @node_count()

  Cursor { node: @top, below: @below, pending: proof_only(:more(@tree, :empty)) }
}

pub fn Packed.cursor(self) -> Cursor<T> { @view().cursor() }

pub fn Cursor.is_done(self) -> Bool {
  claim result == (@pending is :empty)

  @at > @below.size
}

// Moves to the subtree's left half, and its right half comes next.
pub inline fn Cursor.enter(edit self) {
  proved require @pending is :more(_, _) and @work() < Int.max_value()

  claim @pending == old @pending.entered()
  claim if old @node is :branch {
    @at == old @at + 1 and @repeats == 0 and @work() == (old self).work() - 4
  } else {
    @work() == (old self).work() + 1
  }

  if @node is :branch {
    @node = @below.get(@at) else misused()
    @at += 1
  } else {
    @repeats += 1
  }

  @pending = proof_only(@pending.entered())
}

// Moves past the subtree, and returns it.
pub inline fn Cursor.pass(edit self) -> View<T> {
  proved require @pending is :more(_, _)

  claim old @pending == :more(result.tree, @pending)
  claim if old @repeats == 0 { @at == old @at + result.tree.node_count() and @repeats == 0 }
  claim @work() < (old self).work()

  tree: ProofOnly<Tree<T>> = proof_only(@pending.first())
  end = if @node is :branch { halves_end(@below, @at, tree) } else { @at }
  if not (@at <= end <= @below.size) { misused() }
  subtree = View { top: @node, below: @below[@at..end], tree }
  if @repeats > 0 {
    @repeats -= 1
  } else {
    if end < @below.size { @node = @below[end] }
    @at = end + 1
  }

  @pending = proof_only(@pending.rest())
  subtree
}

// Returns where a branch's two halves end. Each branch inside them adds two more nodes. This is
// most of what an event does with a wide history, so it reads them in pairs, with no test to
// mispredict.
fn halves_end<T: Plain + Equal>(nodes: [Node<T>], start: Size, tree: ProofOnly<Tree<T>>) -> Size {
  proved require tree is :split(_) and start + 2 * tree.size() <= nodes.size
  proved require nodes[start..start + 2 * tree.size()] == nodes_of(tree)[1..]

  claim result == start + 2 * tree.size()

  var at = start, end = start + 2
  while at < end {
    invariant start <= at <= end <= start + 2 * tree.size() and (at - start) % 2 == 0
    invariant end == start + 2 * branches_in(nodes_of(tree), 1 + at - start)
    decreases nodes.size - at

    if at > nodes.size - 2 { misused() }
    end += 2 * (Int(nodes[at] is :branch) + Int(nodes[at + 1] is :branch))
    at += 2
    proof layout.branches_lead(tree, 1 + at - start)
  }

  end
}

// Makes a tree from left to right, in the order that a cursor walks one.
pub type Builder<T: Plain + Equal> {
  pub readonly nodes: List<Node<T>>,
  pub readonly draft: ProofOnly<Draft<T>>,
}
  claim @nodes == @draft.nodes()

// `room` is how many nodes to allocate for at first.
pub fn Builder.new(room: Size) -> Builder<T> {
  claim result.draft == :gap(:top)

  var nodes = List<Node<T>>()
  nodes.reserve(room)
  Builder { nodes, draft: proof_only(:gap(:top)) }
}

// The next two subtrees will be this branch's halves.
pub fn Builder.add_branch(edit self) {
  proved require @draft is :gap(_)

  claim @draft == :gap(:left(old @draft.path()))

  @nodes.push(:branch)
  @draft = proof_only(:gap(:left(@draft.path())))
}

// Halves that are alike become one leaf, which may be like its own neighbor in turn.
pub inline fn Builder.add_leaf(edit self, value: T) {
  proved require @draft is :gap(_)

  claim @draft == old @draft.path().filled(:flat(value))

  spec goal = @draft.path().filled(:flat(value))
  while @left_leaf() == value {
    invariant @draft is :gap(path) and path.filled(:flat(value)) == goal
    decreases @nodes.size

    @remove_left_leaf()
  }

  proof layout.filling_appends(@draft.path(), :flat(value))
  @nodes.push(:leaf(value))
  @draft = proof_only(goal)
}

pub inline fn Builder.add(edit self, subtree: View<T>) {
  proved require @draft is :gap(_)

  claim @draft == old @draft.path().filled(subtree.tree)

  if subtree.top is :leaf(value) { return @add_leaf(value) }
  proof layout.filling_appends(@draft.path(), subtree.tree)
  @nodes.push(:branch)
  @nodes.extend(subtree.below)
  @draft = proof_only(@draft.path().filled(subtree.tree))
}

// Whether the next subtree is a left half.
pub fn Builder.is_at_left(self) -> Bool {
  proved require @draft is :gap(_)

  claim result == (@draft.path() is :left(_))

  proof if @draft.path() is :right(left, _) { layout.ends_with_leaves(left) }
  @nodes.last() is some(:branch)
}

// If the next subtree is a right half, and the left one is a leaf, returns that leaf's value.
pub fn Builder.left_leaf(self) -> T? {
  proved require @draft is :gap(_)

  claim result == if @draft.path() is :right(:flat(value), _) { value } else { none }

  proof if @draft.path() is :right(left, _) { layout.ends_with_leaves(left) }
  if @nodes is [.., :branch, :leaf(value)] { value } else { none }
}

// Removes that leaf and its branch, so that the next subtree takes the place of both halves.
pub fn Builder.remove_left_leaf(edit self) {
  proved require @draft is :gap(:right(:flat(_), _))

  claim @draft == :gap(old @draft.path().above()) and @nodes.size < old @nodes.size

  @nodes.truncate(Size.of(@nodes.size - 2) else misused())
  @draft = proof_only(:gap(@draft.path().above()))
}

// Puts a subtree in place of one of a finished tree's leaves. It mustn't be like its new neighbor.
pub fn Builder.replace_leaf(edit self, at: Size, subtree: View<T>) {
  proved require @draft is :done(tree) and grafted(tree, at, subtree.tree) is not none

  claim @draft is :done(whole) and grafted(old @draft.tree(), at, subtree.tree) == whole

  proof layout.grafting_splices(@draft.tree(), at, subtree.tree)
  if at >= @nodes.size { misused() }
  @nodes[at] = subtree.top
  if subtree.top is :branch { @nodes.replace_range(at + 1, at + 1, copy subtree.below) }
  @draft = proof_only(:done(grafted(@draft.tree(), at, subtree.tree) else never))
}

pub fn Builder.finish(take self) -> Packed<T> {
  proved require @draft is :done(_)

  claim result.tree() == old @draft.tree()

  proof layout.first_tree_is_found(@draft.tree(), [])
  if @nodes is [:leaf(value)] { return Packed.flat(value) }
  if @nodes.size <= 1 { misused() }
  Packed { storage: :many(Frozen.of(@nodes)) }
}

// `every_call_ends` proves that this is never reached. It stands where a guard would, because
// `stet add` checks this file without its callers, and rejects a guard that only their claims
// remove.
fn misused() -> never { panic("a cursor or a builder was used outside its tree") }
