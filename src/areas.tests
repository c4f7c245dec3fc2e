import test_tabs { css }
import server/scenarios
import ./account { joined }
import ./desk { open_desk }
import ./main { play }
import ./people { invited }

test "an operator adds, renames and removes storage areas" with scenarios, test_tabs {
  play(() => {
    tab = invited("olga", :operator).0.open_tab("/areas")
    expect tab.is_visible("No storage areas yet")
    for name in ["Projects", "home", "HOME "] {
      tab.click("Add a storage area")
      tab.type("Name", name)
      tab.click("Save")
    }

    expect tab.is_visible("Another storage area has that name.")
    tab.click("Cancel")
    expect tab.texts(css("li strong")) == ["home", "Projects"]

    tab.click("Edit home")
    tab.type("Name", "Home")
    tab.click("Save")
    tab.click("Remove Projects")
    tab.click("Remove it")
    expect tab.texts(css("li strong")) == ["Home"]
  })
}

test "a researcher can read the storage areas, but not add one" with scenarios {
  play(() => {
    (ann, (olga, _)) = (joined("ann"), invited("olga", :operator))
    adding = Server.areas.add(AreaDetails { name: "Home", root: "/home" })
    expect ann.send(adding) fails e and e.kind is :forbidden
    _ = olga.send(adding)
    expect ann.send(Server.areas.list()).map(area => area.details.root) == ["/home"]
  })
}

test "each storage area shows how many backups cover it, and the newest" with scenarios, test_tabs {
  play(() => {
    desk = open_desk()
    for (label, taken) in [("T1", -3), ("T2", -9)] { desk.add_backup(label, taken, 9) }
    desk.erase(desk.add_backup("T3", -1, 9))
    tab = desk.olga.open_tab("/areas")
    expect tab.texts(css(".coverage"))
      == ["2 backups on the shelf The newest is from Feb 26, 2027", "No backups on the shelf"]
    expect tab.is_visible("Remove Projects") and not tab.is_visible("Remove Home")
  })
}
