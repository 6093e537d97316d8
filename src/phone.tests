// How the screens fit a phone. This needs layout, so it runs in Chromium.
import calls { Edit }
import test_tabs { css }
import server/scenarios
import ./account { signed_in }
import ./flock { FlockDetails }
import ./households { Details, save_details }
import ./main { play, week }
import ./people
import ./roster { regular }
import ./round { confirm_week }

// A link to a map has no spaces either.
fn word(letters: Size) -> Text { "w".repeat(letters) }

test "every screen fits a phone, with the longest word that each field takes"
    with scenarios, test_tabs {
  set_time_limit(2m)
  play(() => {
    keeper = signed_in("admin")
    saved = keeper.send(Server.flock.details())
    longest = FlockDetails { ..saved, name: word(30), pickup: word(500) }
    _ = keeper.send(Server.flock.update(Edit.of(saved, longest)))
    keeper.send(Server.people.invite(word(100), "{word(60)}@example.com", :member))
    (ann, id) = regular(keeper, "ann", 12)
    save_details(ann, id, Details { name: word(60), cartons: 12 })

    tab = keeper.open_tab("/week")
    tab.resize(390, 800)
    var too_wide = List<Text>()
    if tab.overflows_horizontally(css("html")) { too_wide.push("the deal") }
    confirm_week(keeper, 2)
    screens: List<Text> = [
      "/week", "/households", "/people", "/history", "/history/{week(0)}", "/flock", "/account",
      "/join", "/households/{id}",
    ]
    for screen in screens {
      tab.visit(screen)
      if tab.overflows_horizontally(css("html")) { too_wide.push(screen) }
    }

    expect tab.count(css(".pickup")) == 1
    expect too_wide == []
  })
}
