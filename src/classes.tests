import test_tabs { css }
import server/scenarios { anonymous }
import ./account { joined }
import ./main { play }
import ./people { invited }

with scenarios

test "a teacher starts classes, and sees their own, newest first" with test_tabs {
  play(() => {
    _ = invited("Ulla", :teacher).0.send(Server.classes.start("Drama"))
    tab = invited("Tess", :teacher).0.open_tab("/")
    for name in ["Fiction", "Poetry"] {
      tab.visit("/")
      tab.click("Start a class")
      tab.type("Class name", name)
      tab.click("Start the class")
    }

    tab.visit("/")
    expect tab.texts(css(".class-card h2")) == ["Poetry", "Fiction"]
  })
}

test "only a teacher can start a class" with test_tabs {
  play(() => {
    ann = joined("Ann")
    expect not ann.open_tab("/").is_visible("Start a class")
    expect ann.send(Server.classes.start("Mine")) fails e
      and e.message == "Only a teacher can start a class."
    expect anonymous().send(Server.classes.start("Mine")) fails e and e.kind is :signed_out
  })
}
