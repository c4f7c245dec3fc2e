// The example in README.md, step by step.
import test_tabs { css, open_tab }
import server/scenarios { becomes_true, checkpoint, move_clock }
import ./account { mailed_code, sign_in_by_form }
import ./desk { column, day, january }
import ./main { play }

test "the README's example ends with the folder back, on any day" with scenarios, test_tabs {
  today = each(january(2), 0, 365)
  play(() => {
    move_clock(24h * today)
    office = open_tab("/")
    sign_in_by_form(office, "admin", "a-password")
    office.click("Areas")
    office.click("Add a storage area")
    office.type("Name", "Home")
    office.type("Its paths begin with", "/home")
    office.click("Save")

    office.click("Backups")
    for (label, days_ago, kept_for) in [("Nightly", 3, "14 days"), ("Monthly", 5, "90 days")] {
      office.click("List a backup")
      office.type("Label", label)
      office.click("Home")
      office.type("Taken on", "{day(today - days_ago)}")
      office.click(kept_for)
      office.click("Save")
    }

    (hers, since) = (open_tab("/", browser: "private"), checkpoint())
    hers.click("Create an account")
    hers.type("Email", "ann@example.com")
    hers.type("Name", "Ann")
    hers.type("Password", "anns-long-password")
    hers.click("Join")
    hers.type("Code", mailed_code("ann", since))
    hers.click("Join")

    hers.click("Ask for a folder")
    hers.type("Folder", "/home/ann/thesis")
    hers.type("Last changed on purpose", "{day(today - 7)}")
    hers.type("Noticed the damage", "{day(today - 1)}")
    hers.click("Send the request")
    expect hers.texts(css(".candidates .label")) == ["Nightly", "Monthly"]

    office.click("Queue")
    expect column(office, 5)[0].starts_with("In 85 days")
    office.click("thesis")
    expect office.texts(css(".candidates li:has(.try-next) .label")) == ["Monthly"]
    office.click("Reserve Monthly")
    office.click("Record a try of Monthly")
    office.click("Good")
    office.type("Note for the researcher", "It's in /restores/ann.")
    office.click("Record")

    expect becomes_true(10s, () => hers.is_visible("Yes, that's my folder"))
    hers.click("Yes, that's my folder")
    expect hers.is_visible("The folder is back")
    office.click("Ended")
    expect column(office, 1) == ["thesis Ann"] and column(office, 3) == ["Recovered"]
  })
}
