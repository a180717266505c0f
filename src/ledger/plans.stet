// Plans how adding, cancelling or correcting a record would change the history.
part of ledger

// A record as an employee sent it.
pub data Sent { events: List<Event>, happened_at: Moment? }

// A change to the end of a product's history, which hasn't been saved yet. A correction both
// cancels a record and adds one.
pub type Plan {
  pub readonly before: Tail,
  pub readonly after: Draft,
  pub readonly cancelled: Standing?,
  pub readonly added: NewRow?,
}
  // No sale is lost, or taken off twice.
  claim @after.units_sold() == @before.units_sold()

  // The entry that it starts from keeps its events, and its shelf.
  claim @after.start.alone() == @before.start.alone()

spec fn Plan.is_new(self, record: Record) -> Bool {
  every each in @before.later { each.record.id != record.id }
}

spec fn Plan.adds(self, events: [Event]) -> Bool {
  @added is some(new) and any each in @after.later { each.id == new.id and each.events == events }
}

// The new record's events, if it has the cancelled one's time and comes between the same records.
pub fn Plan.events_in_place(self) -> [Event] {
  index = @before.later.find_where(each => each.record.id == @cancelled?.id) else return []
  new = @after.later.get(index) else return []
  if new.id == @added?.id and new.at == @before.later[index].record.at { new.events } else { [] }
}

fn too_late() -> error.Error {
  error.conflict("That's too far back in this product's history to be changed.", code: "too_late")
}

// A plan that changes nothing yet, and starts at the last entry before `position`.
fn Locked.plan_from(self, edit tx: Tx, position: Position, most: Int) -> Plan {
  before = @read_tail(edit tx, position, most) else fail too_late()
  after = before.draft()
  Plan { before, after, cancelled: none, added: none }
}

// Like `plan_from`, but starts before both the record and `new_time`, which it may be moved to.
fn Locked.plan_around(self, edit tx: Tx, record: Standing, new_time: Moment? = none) -> Plan {
  position = if new_time is some(at) and at < record.position.at {
    Position.at_end_of(at)
  } else {
    record.position
  }

  // The limit is on the other records that follow. This one also comes after the plan's start, so
  // there's room for one more.
  @plan_from(edit tx, position, max_later_entries + 1)
}

fn Plan.index_of(self, record: Standing) -> Int {
  @after.later.find_where(each => each.id == record.id) else panic("the plan starts before it")
}

fn Plan.cancel(edit self, record: Standing) {
  @after.remove(@index_of(record))
  @cancelled = record
}

// The new record gets the old one's position, and all of its sales.
fn Plan.replace(edit self, record: Standing, id: Int, events: [Event]) {
  index = @index_of(record)
  @after.later[index] = Record { ..@after.later[index], id, events }
  @cancelled = record
  @added = NewRow {
    id,
    position: record.position,
    account_id: record.caller_id,
    replaces: record.id,
  }
}

// Puts the record after all those that happened by its time.
fn Locked.add_to(self, edit tx: Tx, edit plan: Plan, account_id: Int, sent: Sent) {
  at = timing.counts_from(sent.happened_at, @received_at)
  if sent.happened_at is not none and at < @sales_timed_from { fail too_late() }

  id = next_id(edit tx)
  index = plan.after.later.count(each => each.at <= at)
  sold_after = @units_sold(edit tx, at, plan.after.later.get(index)?.at)
  plan.after.insert(index, Record { id, at, events: sent.events, sold_after })
  plan.added = NewRow {
    id,
    position: Position { at, place: id },
    account_id,
    replaces: plan.cancelled?.id,
  }
}

pub fn Locked.plan_to_add(self, edit tx: Tx, account_id: Int, sent: Sent) -> Plan {
  claim if succeeds { result.adds(sent.events) and result.cancelled is none }

  position = Position.at_end_of(timing.counts_from(sent.happened_at, @received_at))
  var plan = @plan_from(edit tx, position, max_later_entries)
  @add_to(edit tx, edit plan, account_id, sent)
  plan
}

pub fn Locked.plan_to_cancel(self, edit tx: Tx, record: Standing) -> Plan {
  claim if succeeds { result.added is none and result.cancelled == record }

  var plan = @plan_around(edit tx, record)
  plan.cancel(record)
  plan
}

pub fn Locked.plan_to_correct(self, edit tx: Tx, record: Standing, sent: Sent) -> Plan {
  claim if succeeds { result.adds(sent.events) and result.cancelled == record }

  new_time = sent.happened_at.map(at => timing.counts_from(at, @received_at))
  var plan = @plan_around(edit tx, record, new_time)
  if new_time is none {
    plan.replace(record, next_id(edit tx), sent.events)
  } else {
    plan.cancel(record)
    @add_to(edit tx, edit plan, record.caller_id, sent)
  }

  plan
}
