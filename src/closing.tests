import calls { Edit }
import test_tabs
import server/scenarios
import ./entries
import ./gifts
import ./help
import ./ledger { Requirement }
import ./main { play }
import ./requirements
import ./review
import ./test_school { School, figures, standing, statement }

with scenarios

test "closing a term makes its fees final, until it's reopened" with test_tabs {
  play(() => {
    school = School()
    (_, bo, _, _) = school.fill()
    office = school.cora.open_tab("/families")
    office.click("Close term")
    expect office.screen().contains("$435 in fees becomes final")
    office.click("Yes, close")

    home = bo.open_tab("/")
    expect figures(home) == ["10", "6.5", "1", "2.5", "$75"]
    expect home.is_visible("2.5 hours missed") and home.is_visible("Final fee")
    expect not home.is_visible("Log hours") and not home.is_visible("Withdraw request")

    office.click("Reopen term")
    office.click("Yes, reopen")
    _ = school.work(bo, 4)
    expect standing(bo).fee == 0
  })
}

test "a closed term refuses every change" {
  play(() => {
    school = School()
    ((ann, alder), (bo, _)) = (school.family("Alder", "ann"), school.family("Birch", "bo"))
    (approved, returned) = (school.work(ann, 15), school.log(ann, 1))
    school.cora.send(Server.review.send_back(Seen.of(returned), "No"))
    school.give(ann, 1)
    school.close()

    (cora, term_id) = (school.cora, school.term_id)
    replies = [
      ann.post_call(Server.entries.log(term_id, returned.work)),
      ann.post_call(Server.entries.update(returned.id, Edit.of(returned.work, returned.work))),
      ann.post_call(Server.entries.remove(Seen.of(returned))),
      ann.post_call(Server.gifts.give(term_id, 1)),
      bo.post_call(Server.help.ask(term_id, "")),
      bo.post_call(Server.help.withdraw(term_id)),
      cora.post_call(Server.review.undo(Seen.of(approved))),
      cora.post_call(Server.gifts.give_back(term_id, alder, statement(ann).gifts[0].id)),
      cora.post_call(Server.requirements.set(term_id, alder, Edit<Requirement>.of(10, 0))),
    ]

    for reply in replies { expect reply.contains("Spring has been closed") }
    expect school.require_of_all(5) fails e and e.message.contains("Spring has been closed")
    expect ann.send(Server.closing.reopen(Seen.of(school.overview()))) fails e
      and e.kind is :forbidden
  })
}

test "a term isn't closed while hours are waiting, or from a screen that's out of date" {
  play(() => {
    school = School()
    (ann, _) = school.family("Alder", "ann")
    earlier = Seen.of(school.overview())
    _ = school.work(ann, 2)
    expect school.cora.send(Server.closing.close(earlier)) fails e and e.code == "changed_elsewhere"
    _ = school.log(ann, 1)
    expect school.close() fails e and e.message.contains("still waiting")
  })
}
