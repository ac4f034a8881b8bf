// The laws that span several calls. This file is only here for its proofs.

import ./relations { Relation, Scheme }

// Reversing twice changes nothing, in any scheme that a table could give.
pub proof fn reversing_twice_changes_nothing(scheme: Scheme<Text>, relation: Relation<Text>) {
  require scheme.knows(relation)

  claim scheme.reverse(scheme.reverse(relation)) == relation
}
