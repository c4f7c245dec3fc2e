// The questions about saved rows that both the exports and the rules ask.
part of state

// Returns the date at the desk.
pub fn State.date_at(self, moment: Moment) -> Date {
  zone = tzdata.load(@time_zone) else panic("main only saves a zone that exists")
  zone.to_local(moment).date
}

pub fn State.is_area_in_use(self, area_id: Str) -> Bool {
  // The rule and the mutation both call this, so only this claim would notice a mistake in it.
  claim result == any id: Text {
    brief.request(self, id)?.details.area_id == area_id
      or (@backups.row(id) is some(backup) and backup.details.area_ids.has(area_id))
  }

  @requests.count_by(it => it.area, area_id) > 0
    or @backups.all().values().any(backup => backup.details.area_ids.has(area_id))
}

pub fn State.is_reserved(self, backup_id: Str) -> Bool {
  claim result == any request_id: Text { @reservations.row((backup_id, request_id)) is not none }

  @reservations.count_under(backup_id) > 0
}

// Returns a reservation of this backup that isn't this operator's, if there is one.
pub fn State.reservation_by_another(self, backup_id: Str, operator_id: Str) -> Reservation? {
  // The rule and the mutation both call this, so only these claims would notice a mistake in it.
  claim if result is some(found) { found.operator_id != operator_id }
  claim if result is not none { brief.is_reserved_by_another(self, backup_id, operator_id) }
  claim every request_id: Text {
    if @reservations.row((backup_id, request_id)) is some(held)
        and held.operator_id != operator_id {
      result is not none
    }
  }

  rows_held = @reservations.all().under(backup_id).to_list()
  (key, found) = try rows_held.first_where(it => it.1.operator_id != operator_id)
  prove @reservations.row((backup_id, key.1)) == found
  found
}

// Returns the ids of the backups that are reserved for a request.
pub fn State.reserved_for(self, request_id: Str) -> List<Text> {
  claim every id: Text {
    result.has(id) == (@reservations.row((id, request_id)) is not none)
  }

  @reservations.all_with_key(it => it.request, request_id).keys().map(key => key.0)
}

pub fn State.entry(self, id: Str, backup: Backup) -> Entry {
  Entry { id, backup, is_reserved: @is_reserved(id) }
}

// Returns every backup that isn't marked erased.
pub fn State.shelf(self) -> List<Entry> {
  claim brief.is_shelf(self, result)

  @backups
    .all_with_key(it => it.is_erased, false)
    .to_list()
    .map(((id, backup)) => @entry(id, backup))
}

pub fn State.search_for(self, request_id: Str, details: RequestDetails) -> Search {
  claim result.area_id == details.area_id
  claim result.last_changed == details.last_changed and result.noticed == details.noticed
  claim every id: Text {
    result.tried.has(id) == (@tries.row((request_id, id)) is not none)
  }

  RequestDetails { area_id, last_changed, noticed, .. } = details
  tried = @tries.keys_in(:under(request_id)).map(key => key.1)
  Search { area_id, last_changed, noticed, tried }
}

// Returns none if there's no such backup.
pub fn State.standing(
  self,
  request_id: Str,
  details: RequestDetails,
  backup_id: Str,
  today: Date,
) -> Standing? {
  backup = try @backups.get(backup_id)
  @search_for(request_id, details).standing(@entry(backup_id, backup), today)
}
