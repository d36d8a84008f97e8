// Laws about several calls. This file is only here for its proofs, and users can't import it.
import ./src/witness { Request, Witness }

// A witness never grants a side that has a member which it once granted a request against.
pub fn witness_grants_one_side(
  edit witness: Witness,
  first: Request,
  between: [Request],
  last: Request,
) -> Bool {
  require any id in first.theirs { last.ours.has(id) }

  claim result

  if not witness.answer(first).is_granted { return true }
  for request in between {
    invariant every id in first.theirs { witness.barred.has(id) }

    _ = witness.answer(request)
  }

  not witness.answer(last).is_granted
}
