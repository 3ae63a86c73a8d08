import test_tabs { css }
import server/scenarios
import ../share/fragment { Fragment }
import ../share/score { eighth }
import ./account { joined, signed_in }
import ./findings
import ./helpers/tabs { look_for }
import ./main { play }
import ./tunes

test "every bar of a standard is as long as its rhythm asks" {
  for tune in standards {
    eighths = match tune.rhythm {
      :polka => 4
      :jig => 6
      else => 8
    }

    for bar in tune.score().bars { expect bar.symbols.sum(it => it.length) == eighths * eighth }
  }
}

test "any two bars of a standard find it exactly, typed with hyphens between their notes" {
  hyphen = each("-", " - ")
  for tune in standards {
    bars = tune.score().bars
    for at in 1..bars.size {
      if bars[at - 1].closed_by is not :single { continue }
      notes = bars[at - 1..=at].map(bar => bar.letters().replace(" ", hyphen)).join(" | ")
      expect findings.find(tune, Fragment { notes })?.closeness is some(:exact)
    }
  }
}

test "only a curator can post the standards, and none is posted twice" with scenarios, test_tabs {
  play(() => {
    expect joined("ann").send(Server.standards.post_all()) fails e and e.kind is :forbidden
    curator = signed_in("admin")
    tab = curator.open_tab("/tunes")
    tab.click("Start with ten session standards")
    expect tab.count(css(".tune-name")) == 10
    curator.send(Server.standards.post_all())
    expect curator.send(Server.tunes.list()).size == 10
  })
}

test "README.md's example finds The Kesh" with scenarios, test_tabs {
  play(() => {
    tab = signed_in("admin").open_tab("/")
    for button in ["Tunebook", "Start with ten session standards", "Find"] { tab.click(button) }
    look_for(tab, "D E D D E F# | E F# E")
    expect tab.texts(css(".tally")) == ["1 exact match"]
    expect tab.texts(css(".match h3")) == ["The Kesh"]
    expect tab.texts(css(".finding")) == ["In bars 1–2, a fourth higher. Also in bars 5–6."]
  })
}
