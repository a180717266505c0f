// Saves a change to a product's records: a new one, a cancellation or a correction.
import server/db { Tx }
import ./batches
import ./ledger { Locked, Plan }

// The batches and the history have to change together, so package.stet lets only this module save
// either. Each may refuse the plan, and does so before anything is written.
pub fn save(edit tx: Tx, edit product: Locked, plan: Plan) {
  revision = batches.revise(edit tx, product.id, plan)
  product.save_history(edit tx, plan)

  // This comes last, since an effect names its entry, and the database looks in the history for the
  // return that reopens a batch.
  revision.save(edit tx)
}
