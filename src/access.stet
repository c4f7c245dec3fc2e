// Who may see and do what with a request. The exports get their rows from these functions, and
// don't test the user themselves. An export that's only for operators takes `Staff` as well.
import calls
import server/backend { User }
import server/private_rows { Private }
import ./brief
import ./candidates { Standing }
import ./roles
import ./rows { Backup, Place, Request, Reservation }
import ./state { State }
import ./summaries { Stage }

// Returns none unless the row is the user's own, or they're an operator.
pub fn read<T>(user: User, stored: Private<T>) -> read T? {
  from stored

  claim (result is not none) == (stored.owner == user.id or user.role >= 1)

  if stored.owner != user.id and not roles.is_operator(user.role) { return none }
  stored.read(private_rows.read_as(stored.owner))
}

// A request that the user may see: its row, with its id and its researcher's.
pub data VisibleRequest { id: Text, researcher_id: Text, row: Request }

pub spec fn VisibleRequest.is_saved_in(self, db: State) -> Bool {
  db.requests.row(@id)?.owner == @researcher_id and brief.request(db, @id) == @row
}

pub fn VisibleRequest.save(self, edit db: State) {
  claim db.requests.differs_only_at(old db.requests, @id)
  claim db.requests.row(@id)?.owner == @researcher_id and brief.request(db, @id) == @row

  db.requests.put(@id, Private(@researcher_id, @row))
}

// Returns where the request says to look. Two of these can be compared without opening either.
pub fn VisibleRequest.place(self) -> Private<Place> {
  Private(@researcher_id, Place { folder: @row.details.folder, area_id: @row.details.area_id })
}

// Someone else's request gets the same answer as one that doesn't exist.
pub fn request(db: State, user: User, id: Str) -> VisibleRequest {
  claim succeeds == brief.may_see(db, user, id)
  claim if succeeds {
    result.id == id
      and db.requests.row(id)?.owner == result.researcher_id
      and brief.request(db, id) == result.row
  }

  if db.requests.get(id) is some(stored) and read(user, stored) is some(row) {
    return VisibleRequest { id, researcher_id: stored.owner, row }
  }

  fail calls.not_found("There's no such request, or it isn't yours.")
}

// Refuses a request that has ended.
pub fn open_request(db: State, user: User, id: Str) -> VisibleRequest {
  found = request(db, user, id)
  if found.row.ending is not none { fail calls.invalid(has_ended) }
  found
}

pub fn is_researcher_of(user: User, found: VisibleRequest) -> Bool {
  found.researcher_id == user.id
}

pub type RequestAction = correct | confirm | turn_down | accept_loss | close | reopen

// The page is sent this, so that it offers only what `permit` allows.
pub fn request_actions(user: User, found: VisibleRequest, stage: Stage) -> List<RequestAction> {
  RequestAction.all.filter(
    action => objection(action, stage, is_researcher_of(user, found)) is none
  )
}

pub fn permit(user: User, found: VisibleRequest, stage: Stage, action: RequestAction) {
  if objection(action, stage, is_researcher_of(user, found)) is some(reason) {
    fail calls.forbidden(reason)
  }
}

const not_yours = "Only the researcher who asked can do that."
const has_ended = "That request has ended."

// The first row that matches wins.
table objection(action: RequestAction, stage: Stage, is_researcher: Bool) -> Str? {
  :correct or :confirm or :turn_down or :accept_loss | _  | false => not_yours
  :reopen                | :recovered or :lost            | false => not_yours
  :reopen                | :recovered or :lost or :closed | _     => none
  :reopen                | _                              | _     => "That request is already open."
  _                      | :recovered or :lost or :closed | _     => has_ended
  :confirm or :turn_down | :to_confirm                    | _     => none
  :confirm or :turn_down | _                              | _     => "No copy is waiting for an answer."
  :correct               | :to_confirm                    | _     => "First say whether the copy is right."
  :accept_loss           | :nothing_left                  | _     => none
  :accept_loss           | _                              | _     => "There's still hope for that folder."
  :correct or :close     | _                              | _     => none
}

pub type BackupAction = reserve | release | record_try | undo_try

// Returns what the user may do with a backup, for this request.
pub fn backup_actions(
  db: State,
  user: User,
  found: VisibleRequest,
  backup_id: Str,
  standing: Standing,
) -> List<BackupAction> {
  claim if result.has(:record_try) {
    user.role >= 1
      and found.row.restore is none
      and (db.reservations.row((backup_id, found.id))?.operator_id else user.id) == user.id
  }

  if not roles.is_operator(user.role) or found.row.ending is not none { return [] }
  reservation = db.reservations.get((backup_id, found.id))
  is_anothers = reservation is some(held) and held.operator_id != user.id
  BackupAction.all.filter(action => match action {
    :reserve => standing is :candidate and reservation is none
    :release => reservation is some(held) and may_release(user.id, user.role, found, held)
    :record_try => standing is :candidate and not is_anothers and found.row.restore is none
    :undo_try => standing is :tried
  })
}

pub fn may_release(
  user_id: Str,
  role: Int,
  found: VisibleRequest,
  reservation: Reservation,
) -> Bool {
  reservation.operator_id == user_id or found.researcher_id == user_id or roles.is_admin(role)
}

// Researchers aren't told where a backup is kept.
pub fn location_of(user: User, backup: Backup) -> Text {
  if roles.is_operator(user.role) { backup.details.location } else { "" }
}

pub fn may_see_emails(user: User) -> Bool { roles.is_operator(user.role) }
