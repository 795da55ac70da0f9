import calls { Seen }
import test_tabs { css }
import server/scenarios { kill, start, wait }
import ./main { play }
import ./people { invited }
import ./review
import ./test_school { School, race, standing }

with scenarios

test "only approved hours above the requirement can be given" {
  play(() => {
    school = School()
    (ann, _) = school.family("Alder", "ann")
    _ = (school.work(ann, 10), school.log(ann, 8))
    expect school.give(ann, 0.25) fails e and e.message.contains("no hours to spare")
    _ = school.work(ann, 2.5)
    expect school.give(ann, 2.75) fails e and e.message.contains("only 2.5 hours to spare")
    school.give(ann, 2.5)
    expect standing(ann).spare == 0 and standing(ann).fee == 0
  })
}

test "when both parents give the same spare hours at once, just one gift is made" {
  play(() => {
    school = School()
    (ann, alder) = school.family("Alder", "ann")
    parents = [ann, invited("al", family_id: alder).0]
    _ = school.work(ann, 14)
    giving = Server.gifts.give(school.term_id, 3)
    replies = race(parents.map(parent => parent.new_call(giving)))
    expect replies.map(reply => reply.status()).sorted() == [200, 400]
    expect standing(ann).given == 3 and standing(ann).spare == 1
  })
}

test "a parent whose gift is overtaken by their partner's is told why" with test_tabs {
  play(() => {
    school = School()
    (ann, alder) = school.family("Alder", "ann")
    (al, _) = invited("al", family_id: alder)
    _ = school.work(ann, 14)
    tab = ann.open_tab("/")
    expect tab.is_visible("4 hours to spare.")
    tab.click("Give to the pool")
    tab.type("Hours to give", "4")
    tab.set_network(:late_request(2s))
    tab.click("Give")
    school.give(al, 3)
    tab.set_network(:ok)
    wait(10s)
    expect tab.is_visible("Your family has already given 3 hours, and has only 1 hour to spare.")
    tab.type("Hours to give", "1")
    tab.click("Give")
    expect tab.texts(css(".giving li")) == ["al gave 3 hours Mar 1", "ann gave 1 hour Mar 1"]
    expect not tab.is_visible("Give to the pool")
  })
}

test "a gift is made once, even if the server crashes or its disk fails" {
  play(() => {
    school = School()
    (ann, _) = school.family("Alder", "ann")
    _ = school.work(ann, 20)
    (same_call, giving) =
      (ann.with_header("idempotency-key", "gift"), Server.gifts.give(school.term_id, 2))
    _ = simulate(() => same_call.post_call(giving))
    same_call.send(giving)
    kill()
    start([])
    expect standing(ann).given == 2
  })
}

test "an approval that a gift rests on can't be undone until the gift is returned" with test_tabs {
  play(() => {
    school = School()
    (ann, alder) = school.family("Alder", "ann")
    undoing = Server.review.undo(Seen.of(school.work(ann, 14)))
    school.give(ann, 2)
    expect school.cora.send(undoing) fails e and e.message.contains("Return its gift first")

    gift_id = test_school.statement(ann).gifts[0].id
    expect ann.send(Server.gifts.give_back(school.term_id, alder, gift_id)) fails e
      and e.kind is :forbidden
    office = school.cora.open_tab("/families/{alder}")
    office.click("Return 2 hours")
    office.click("Yes, return")
    school.cora.send(undoing)
    expect standing(ann).given == 0 and standing(ann).approved == 0
  })
}

test "a term's requirement can't be raised over hours that have been given away" {
  play(() => {
    school = School()
    (ann, _) = school.family("Alder", "ann")
    _ = school.work(ann, 14)
    school.give(ann, 2)
    expect school.require_of_all(12.25) fails e
      and e.message.starts_with("The Alder family has given")
    school.require_of_all(12)
    expect standing(ann).required == 12 and standing(ann).spare == 0
  })
}
