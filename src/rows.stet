// The rows that the server saves. A form shows the message that follows each `where`.
//
// A row's `details` are the part that a person fills in. The rest is the server's to set.
import time { Date }
import server/private_rows { Private }

pub type UserName = Text
  where not it.is_blank() and it.char_count() <= 100, "Enter a name of up to 100 characters."

// ## Storage areas

pub type AreaName = Text
  where not it.is_blank() and it.char_count() <= 60, "Enter a name of up to 60 characters."

pub type AreaRoot = Text where it.char_count() <= 200, "Keep the path to 200 characters."

// `root` is how the paths in this area begin, such as /home. It may be empty.
pub data AreaDetails { name: AreaName, root: AreaRoot }

pub data Area { details: AreaDetails }

// ## Backups

pub type Label = Text
  where not it.is_blank() and it.char_count() <= 60, "Enter a label of up to 60 characters."

pub type Location = Text where it.char_count() <= 200, "Keep this to 200 characters."
pub type AreaIds = List<Text> where not it.is_empty(), "Choose at least one storage area."

pub data BackupDetails {
  label: Label,
  area_ids: AreaIds,
  taken_on: Date,
  erases_on: Date,
  location: Location,
} where taken_on <= erases_on, "A backup can't be erased before it was taken."

// A form lists the areas in the order that they were ticked, which means nothing.
pub fn are_same_areas(some_ids: [Text], others: [Text]) -> Bool {
  claim result == every id: Text { some_ids.has(id) == others.has(id) }

  some_ids.all(id => others.has(id)) and others.all(id => some_ids.has(id))
}

pub data Erasure { operator_id: Text, day: Date }

// `erasure` is there once an operator has marked the backup erased.
pub data Backup { details: BackupDetails, erasure: Erasure? = none }

// ## Requests

pub type Folder = Text
  where not it.is_blank() and it.char_count() <= 1_000, "Enter a path of up to 1,000 characters."

pub type Note = Text where it.char_count() <= 2_000, "Keep this to 2,000 characters."

pub data RequestDetails {
  folder: Folder,
  area_id: Text,
  last_changed: Date,
  noticed: Date,
  story: Note,
} where last_changed <= noticed, "The damage can't have been noticed before the last change."

// A good copy that's been put back for the researcher. The note says where it is.
pub data Restore { backup_id: Text, note: Note }

// The first two are results, which the researcher has confirmed.
pub type Ending = recovered | lost | closed

// The researcher who asked is the owner of the private row that holds this.
pub data Request {
  details: RequestDetails,
  filed_at: Moment,
  restore: Restore? = none,
  ending: Ending? = none,
} where ending != some(:recovered) or restore is not none

pub data Reservation { operator_id: Text }

// A damaged try is `spoiled` or `unreadable`. Only those that were saved before it had to say which
// are just `damaged`.
pub type Outcome = good | damaged | missing | spoiled | unreadable

// What a researcher says is wrong with a copy that they turn down.
pub type Complaint = damaged_too | lacks_latest_work | something_else

pub data Place { folder: Folder, area_id: Text }

// `looked_in` is private to the researcher, as the request's own path is. The tries that were saved
// before the app learned from them don't have it.
pub data Try {
  outcome: Outcome,
  operator_id: Text,
  complaint: Complaint? = none,
  looked_in: Private<Place>? = none,
}

// ## History

pub type Message = Text
  where not it.is_blank() and it.char_count() <= 2_000, "Write a message of up to 2,000 characters."

pub type Happening =
  | asked
  | corrected(was: RequestDetails)
  | said(Message)
  | reserved(Label)
  | released(Label)
  | erased(Label)
  | tried(Label, Outcome, Note)
  | undid_try(Label)
  | confirmed
  | turned_down(Message)  // This is only in histories from before there were complaints.
  | accepted_loss
  | closed(Note)
  | reopened
  | turned_down_as(Complaint, Message)

pub data Event { actor_id: Text, at: Moment, what: Happening }
