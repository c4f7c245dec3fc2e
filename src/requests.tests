import server/scenarios { anonymous }
import ./desk { backup_details, day, open_desk, refusal, request_details }
import ./main { play }
import ./backups

with scenarios

test "a request's candidates follow its dates, and the backups that are listed later" {
  play(() => {
    desk = open_desk()
    id = desk.ask("/home/ann/thesis", -9, -3)
    expect desk.request(id).summary.stage is :nothing_left

    desk.add_backup("weekly", -8, 20)
    desk.add_backup("nightly", -4, 3)
    desk.add_backup("too late", -2, 40)
    _ = desk.olga.send(Server.backups.add(backup_details("elsewhere", desk.projects, -5, 50)))
    expect desk.request(id).summary.erase_dates == [day(3), day(20)]
    expect desk.request(id).summary.last_chance == day(20)

    was = desk.request(id).details
    narrower = RequestDetails { ..was, last_changed: day(-7) }
    _ = desk.ann.send(Server.requests.update(id, Edit.of(was, narrower)))
    expect desk.request(id).summary.last_chance == day(3)
  })
}

test "a request needs a real storage area, and damage that has been noticed" {
  play(() => {
    desk = open_desk()
    expect refusal(desk.ann, Server.requests.add(request_details("/x", "nowhere", -9, 0)))
      == "Choose one of the storage areas."
    expect refusal(desk.ann, Server.requests.add(request_details("/x", desk.home, -9, 1)))
      == "That day hasn't come yet at the desk."
  })
}

test "operators can read a request but not reword it, and other people can do neither" {
  play(() => {
    desk = open_desk()
    id = desk.ask("/home/ann/thesis", -9, -3)
    was = desk.request(id).details
    rewording = Server.requests.update(id, Edit.of(was, RequestDetails { ..was, folder: "/etc" }))
    expect refusal(desk.admin, rewording) == "Only the researcher who asked can do that."
    expect refusal(desk.bo, rewording) == "There's no such request, or it isn't yours."
    expect refusal(desk.bo, Server.requests.one(id))
      == "There's no such request, or it isn't yours."
    expect desk.bo.send(Server.requests.mine()).requests.is_empty()
    expect anonymous().send(Server.requests.one(id)) fails e and e.kind is :signed_out
  })
}
