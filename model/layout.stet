// Which tree a list of nodes stands for, for the claims on the code in packed.stet.

import ../packed { Node }
import ./tree { Tree }

pub spec fn nodes_of<T: Plain + Equal>(tree: Tree<T>) -> [Node<T>] {
  claim result.size == 2 * tree.size() + 1

  match tree {
    :flat(value) => [:leaf(value)]
    :split(halves) => [:branch] + nodes_of(halves.left) + nodes_of(halves.right)
  }
}

// Returns the tree that the nodes start with.
pub spec fn first_tree<T: Plain + Equal>(nodes: [Node<T>]) -> Tree<T>? {
  decreases nodes.size

  if (try nodes.first()) is :leaf(value) { return :flat(value) }
  left = try first_tree(nodes[1..])
  right = try first_tree(nodes[min(1 + nodes_of(left).size, nodes.size)..])
  Tree.of_halves(left, right)
}
