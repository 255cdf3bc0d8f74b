// Queues the drafts, so that many share each sync of a disk, and many threads publish them.
import ./drafts { Draft, most_single_syncs }

// Which report a draft belongs to.
pub data Ticket { job: Size, position: Size }

pub data Batch { tickets: List<Ticket> = [], drafts: List<Draft> = [] }

pub fn Batch.push(edit self, ticket: Ticket, take draft: Draft) {
  @tickets.push(ticket)
  @drafts.push(draft)
}

// A batch for `drafts.sync_together` or for `drafts.advance`.
pub type Chore = sync(Batch) | advance(Batch)

// While other drafts are being worked on, a sync waits until it has this many.
const fewest_per_sync = 384

// One thread advances this many drafts at a time.
const drafts_per_chore = most_single_syncs

pub type DraftQueue {
  most_drafts: Size,
  draft_count: Size = 0,  // those that are anywhere between `add` and their end
  unsynced: Batch = Batch {},
  chores: Deque<Batch> = Deque(),
  is_syncing: Bool = false,
  is_closed: Bool = false,  // whether few more drafts are coming
}

pub locked port Saves = DraftQueue { is_full, add, close, next_chore, end_sync, end_advance }

pub fn DraftQueue.new(most_drafts: Size) -> DraftQueue { DraftQueue { most_drafts } }

pub fn DraftQueue.is_full(self) -> Bool { @draft_count >= @most_drafts }

// Returns true if this makes a chore, which the caller then has to have done.
pub fn DraftQueue.add(edit self, ticket: Ticket, take draft: Draft) -> Bool {
  was_due = @is_sync_due()
  @unsynced.push(ticket, draft)
  @draft_count += 1
  @is_sync_due() and not was_due
}

// Says that few more drafts are coming. The caller has to have any chore done that this makes.
pub fn DraftQueue.close(edit self) { @is_closed = true }

// A draft waits for others only while some are being worked on, so no run keeps a file's turn for
// long.
fn DraftQueue.is_sync_due(self) -> Bool {
  waiting = @unsynced.drafts.size
  not @is_syncing
    and waiting > 0
    and (waiting >= fewest_per_sync or waiting == @draft_count or @is_closed)
}

// The caller has to pass the batch back, and then ask for another chore.
pub fn DraftQueue.next_chore(edit self) -> Chore? {
  if not @is_sync_due() { return :advance(try @chores.pop_front()) }
  @is_syncing = true
  :sync(replace(edit @unsynced, Batch {}))
}

// Returns how many chores there are now.
pub fn DraftQueue.end_sync(edit self, take batch: Batch) -> Size {
  @is_syncing = false
  var all = batch
  while not all.drafts.is_empty() {
    kept = max(all.drafts.size - drafts_per_chore, 0)
    @chores.push_back(Batch {
      tickets: all.tickets.split_off(kept),
      drafts: all.drafts.split_off(kept),
    })
  }

  @chores.size + Int(@is_sync_due())
}

// `published` are the drafts of a batch that need another sync, and the rest have ended.
pub fn DraftQueue.end_advance(edit self, take published: Batch, ended: Size) {
  Batch { tickets, drafts } = take published
  @unsynced.tickets.append(tickets)
  @unsynced.drafts.append(drafts)
  @draft_count -= ended
}
