// Laws about the package, which its users can't import. A claim about one call is on its method,
// and these are the rest, in one part for each subject.
import ./defaultmap { DefaultMap, KeySet, Layer, NoSuchLayer, Stack, group_total }

part laws/any_rule  // What a map's calls give, whatever function a caller passes.
part laws/calls     // How often that function is called.
part laws/failures  // What happens when it fails.
part laws/totals    // What regrouping gives for a maximum and for a sum.
part laws/sets      // Complements, and the questions about whole sets.
part laws/equality  // What `==` says about maps, sets and layers.
part laws/stacks    // Layers, stacks and the changes between maps.
part laws/fees      // Harms that must never happen, with Text keys.

pub type Amounts = DefaultMap<Int, Int>
pub type PairTable = DefaultMap<(Int, Int), Int>
pub type Overrides = Layer<Int, Int>
pub type Stacked = Stack<Int, Int>
