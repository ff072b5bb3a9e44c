// The steps that only a draft takes, in deciding everyone's units when opening to fit.

import ./ledger { Ledger }

// Makes the whole pool loose.
pub fn open_all(edit draft: Ledger) {
  for pack, pack_type in draft.request.packs {
    if pack_type.seal is :may_open { draft.open(pack, draft.packs_left[pack]) }
  }
}
