// How a tree is laid out as a list of nodes, for the claims on the code in packed.stet and on the
// loops that use it.

import ../packed { Node }
import ./tree { Tree }

pub spec fn nodes_of<T: Plain + Equal>(tree: Tree<T>) -> [Node<T>] {
  claim result.size == tree.node_count()

  match tree {
    :flat(value) => [:leaf(value)]
    :split(halves) => [:branch] + nodes_of(halves.left) + nodes_of(halves.right)
  }
}

pub spec fn top_of<T: Plain + Equal>(tree: Tree<T>) -> Node<T> {
  claim result == nodes_of(tree)[0]

  if tree is :flat(value) { :leaf(value) } else { :branch }
}

// Returns the tree that the nodes start with.
pub spec fn first_tree<T: Plain + Equal>(nodes: [Node<T>]) -> Tree<T>? {
  decreases nodes.size

  if (try nodes.first()) is :leaf(value) { return :flat(value) }
  left = try first_tree(nodes[1..])
  right = try first_tree(nodes[min(1 + left.node_count(), nodes.size)..])
  Tree.of_halves(left, right)
}

pub proof fn first_tree_is_found<T: Plain + Equal>(tree: Tree<T>, rest: [Node<T>]) {
  claim first_tree(nodes_of(tree) + rest) == tree

  if tree is :split(halves) {
    all = nodes_of(tree) + rest
    prove all[1..] == nodes_of(halves.left) + (nodes_of(halves.right) + rest)
    first_tree_is_found(halves.left, nodes_of(halves.right) + rest)
    first_tree_is_found(halves.right, rest)
  }
}

// Returns the subtree whose top is the node at that index.
pub spec fn subtree_at<T: Plain + Equal>(tree: Tree<T>, at: Int) -> Tree<T> {
  :split(halves) = tree else return tree
  right_at = 1 + halves.left.node_count()
  if at <= 0 { return tree }
  if at < right_at {
    subtree_at(halves.left, at - 1)
  } else {
    subtree_at(halves.right, at - right_at)
  }
}

pub proof fn halves_follow_their_branch<T: Plain + Equal>(tree: Tree<T>, at: Int) {
  require 0 <= at < tree.node_count()

  spec subtree = subtree_at(tree, at)

  claim nodes_of(tree)[at] == top_of(subtree) and at + subtree.node_count() <= tree.node_count()
  claim if subtree is :split(halves) {
    subtree_at(tree, at + 1) == halves.left
      and subtree_at(tree, at + 1 + halves.left.node_count()) == halves.right
  }

  if tree is :split(halves) and at > 0 {
    right_at = 1 + halves.left.node_count()
    if at < right_at {
      halves_follow_their_branch(halves.left, at - 1)
    } else {
      halves_follow_their_branch(halves.right, at - right_at)
    }
  }
}

// How many of the first nodes are branches.
pub spec fn branches_in<T: Plain + Equal>(nodes: [Node<T>], first: Int) -> Int {
  require 0 <= first <= nodes.size

  nodes[..first].count(node => node is :branch)
}

// Until a tree ends, it has had at least as many branches as leaves.
pub proof fn branches_lead<T: Plain + Equal>(tree: Tree<T>, first: Int) {
  require 0 <= first <= tree.node_count()

  claim branches_in(nodes_of(tree), first) <= tree.size()
  claim if first == tree.node_count() {
    branches_in(nodes_of(tree), first) == tree.size()
  } else {
    2 * branches_in(nodes_of(tree), first) >= first
  }

  if tree is :split(halves) and first > 0 {
    in_left = min(first - 1, halves.left.node_count())
    prove nodes_of(tree)[..first]
      == [:branch]
        + nodes_of(halves.left)[..in_left]
        + nodes_of(halves.right)[..first - 1 - in_left]
    branches_lead(halves.left, in_left)
    branches_lead(halves.right, first - 1 - in_left)
  }
}

// The subtrees that a walk still has to pass, in order. It's what a recursion would keep on its
// stack.
pub spec type Forest<T: Plain + Equal> = empty | more(Tree<T>, Forest<T>)

pub spec fn Forest.count(self) -> Int {
  claim result >= 0

  if self is :more(_, rest) { 1 + rest.count() } else { 0 }
}

pub spec fn Forest.first(self) -> Tree<T> {
  require self is :more(_, _)

  if self is :more(tree, _) { tree } else { never }
}

pub spec fn Forest.rest(self) -> Forest<T> {
  if self is :more(_, rest) { rest } else { :empty }
}

// Returns the forest with its first tree's two halves in place of that tree.
pub spec fn Forest.entered(self) -> Forest<T> {
  if self is :more(tree, rest) { :more(tree.left(), :more(tree.right(), rest)) } else { :empty }
}

// Whether the nodes are those of the forest, if their first is a leaf that's had `repeats` extra
// times.
pub spec fn Forest.lies_in(self, nodes: [Node<T>], repeats: Int) -> Bool {
  :more(tree, rest) = self else return nodes.size == 0 and repeats == 0
  size = tree.node_count()
  size <= nodes.size
    and nodes[..size] == nodes_of(tree)
    and if repeats > 0 {
      tree is :flat(_) and rest.lies_in(nodes, repeats - 1)
    } else {
      rest.lies_in(nodes[size..], 0)
    }
}

// The way up from a gap in an unfinished tree, which says which half the gap is at each level. Left
// halves that are finished are kept with it.
pub spec type Path<T: Plain + Equal> = top | left(Path<T>) | right(Tree<T>, Path<T>)

// A tree that's being made from left to right.
pub spec type Draft<T: Plain + Equal> = gap(Path<T>) | done(Tree<T>)

pub spec fn Path.above(self) -> Path<T> {
  if self is :left(above) | :right(_, above) { above } else { :top }
}

pub spec fn Draft.path(self) -> Path<T> {
  if self is :gap(path) { path } else { :top }
}

pub spec fn Draft.tree(self) -> Tree<T> {
  require self is :done(_)

  if self is :done(tree) { tree } else { never }
}

pub spec fn Path.nodes(self) -> [Node<T>] {
  match self {
    :top => []
    :left(above) => above.nodes() + [:branch]
    :right(left, above) => above.nodes() + [:branch] + nodes_of(left)
  }
}

pub spec fn Draft.nodes(self) -> [Node<T>] {
  match self {
    :gap(path) => path.nodes()
    :done(tree) => nodes_of(tree)
  }
}

// How many more subtrees the draft needs: one for the gap, and one for each right half to come.
pub spec fn Draft.gaps(self) -> Int {
  if self is :gap(path) { path.gaps() } else { 0 }
}

pub spec fn Path.gaps(self) -> Int {
  claim result >= 1

  match self {
    :top => 1
    :left(above) => 1 + above.gaps()
    :right(_, above) => above.gaps()
  }
}

// Returns the draft once the gap has that subtree in it.
pub spec fn Path.filled(self, subtree: Tree<T>) -> Draft<T> {
  claim result.gaps() == @gaps() - 1

  match self {
    :top => :done(subtree)
    :left(above) => :gap(:right(subtree, above))
    :right(left, above) => above.filled(Tree.of_halves(left, subtree))
  }
}

// Returns the tree that's made by filling each gap in turn, if there are just enough subtrees.
pub spec fn Draft.completed(self, subtrees: Forest<T>) -> Tree<T>? {
  decreases subtrees.count()

  match (self, subtrees) {
    (:done(tree), :empty) => tree
    (:gap(path), :more(subtree, rest)) => path.filled(subtree).completed(rest)
    else => none
  }
}

// Adding a branch and then its halves is the same as adding them all at once.
pub proof fn completed_by_halves<T: Plain + Equal>(
  path: Path<T>,
  left: Tree<T>,
  right: Tree<T>,
  rest: Forest<T>,
) {
  about Draft.gap(:left(path)).completed(:more(left, :more(right, rest)))

  claim Draft.gap(:left(path)).completed(:more(left, :more(right, rest)))
    == Draft.gap(path).completed(:more(Tree.of_halves(left, right), rest))
}

// A subtree's nodes just go on the end, unless it's a leaf that's like the one to its left.
pub proof fn filling_appends<T: Plain + Equal>(path: Path<T>, subtree: Tree<T>) {
  claim if not (path is :right(left, _) and left is :flat(_) and left == subtree) {
    path.filled(subtree).nodes() == path.nodes() + nodes_of(subtree)
  }

  if path is :right(left, above) { filling_appends(above, Tree.of_halves(left, subtree)) }
}

pub proof fn ends_with_leaves<T: Plain + Equal>(tree: Tree<T>) {
  claim nodes_of(tree)[tree.node_count() - 1] is :leaf(_)
  claim tree is :flat(_) or nodes_of(tree)[tree.node_count() - 2] is :leaf(_)

  if tree is :split(halves) {
    ends_with_leaves(halves.left)
    ends_with_leaves(halves.right)
  }
}

// Returns the tree with a subtree in place of the leaf at that index, unless that would leave two
// halves alike.
pub spec fn grafted<T: Plain + Equal>(tree: Tree<T>, at: Int, subtree: Tree<T>) -> Tree<T>? {
  :split(halves) = tree else return if at == 0 { subtree } else { none }
  right_at = 1 + halves.left.node_count()
  whole = if at < right_at {
    Tree.of_halves(try grafted(halves.left, at - 1, subtree), halves.right)
  } else {
    Tree.of_halves(halves.left, try grafted(halves.right, at - right_at, subtree))
  }

  if whole is :split(_) { whole } else { none }
}

pub proof fn grafting_splices<T: Plain + Equal>(tree: Tree<T>, at: Int, subtree: Tree<T>) {
  claim if grafted(tree, at, subtree) is some(whole) {
    0 <= at < tree.node_count()
      and nodes_of(whole) == nodes_of(tree)[..at] + nodes_of(subtree) + nodes_of(tree)[at + 1..]
  }

  if tree is :split(halves) {
    grafting_splices(halves.left, at - 1, subtree)
    grafting_splices(halves.right, at - 1 - halves.left.node_count(), subtree)
  }
}
