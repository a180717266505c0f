// Saves a plan to the history and to the product's shelf.
part of ledger

// Works out each shelf from the change on, and saves them.
pub fn Locked.save_history(edit self, edit tx: Tx, plan: Plan) {
  // The entries and the product all get the shelves that the planned records lead to.
  claim before Draft.replayed(draft) { draft == plan.after }
  claim before Locked.add_entry(_, _, _, entry) {
    any Draft.replayed returned redone { redone.later.has(entry) and plan.is_new(entry.record) }
  }

  claim before update_entry(_, _, entry) {
    any Draft.replayed returned redone { entry == redone.start or redone.later.has(entry) }
  }

  claim if succeeds and plan.after.later.any(each => plan.is_new(each)) {
    Locked.add_entry returned _
  }

  claim if succeeds and plan.cancelled is not none { Locked.save_cancellation returned _ }
  claim if succeeds { Locked.save returned _ }
  claim before Locked.save(saved, _) {
    any Draft.replayed returned redone { saved.shelf == redone.final_shelf() }
  }

  redone = (copy plan.after).replayed()
  result_shelf = redone.final_shelf()
  quota.refuse_if_exceeded(@shelf, result_shelf)

  if plan.cancelled is some(record) { @save_cancellation(edit tx, record) }
  update_entry(edit tx, plan.before.start, redone.start)
  for entry in redone.later {
    if plan.before.later.first_where(each => each.record.id == entry.record.id) is some(was) {
      update_entry(edit tx, was, entry)
    } else {
      @add_entry(edit tx, plan.added else panic("only it is new"), entry)
    }
  }

  @shelf = result_shelf
  @save(edit tx)
  if plan.before.later.any(each => is_check(each.record.events))
      or plan.after.later.any(each => is_check(each.events)) {
    @save_last_check(edit tx)
  }
}

fn is_check(events: [Event]) -> Bool { events.last() is some(:counted(_) | :fully_counted(_)) }

fn Locked.save_last_check(self, edit tx: Tx) {
  tx.must_change("""
    update {access.products()} set last_checked_at = (
      select entry.at from {access.entries()}
      where entry.product_id = {@id} and entry.cancelled_at is null
        and entry.events -> 'list' -> -1 ->> 'kind' in ('counted', 'fully_counted')
      order by entry.at desc, entry.place desc limit 1)
    where id = {@id}
    """)
}
