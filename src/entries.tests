import server/scenarios { anonymous }
import ./main { play }
import ./people { invited }
import ./test_school { School, day, work_of }

with scenarios

test "hours are for a day in the term that has come, even if they're logged late" {
  play(() => {
    school = School()
    (ann, _) = school.family("Alder", "ann")
    expect ann.send(Server.entries.log(school.term_id, work_of(1, "2027-01-03"))) fails e
      and e.message == "That day isn't in Spring."
    expect ann.send(Server.entries.log(school.term_id, work_of(1, "2027-03-02"))) fails e
      and e.message == "Log these hours once you've worked them."
    entry =
      ann.send(Server.entries.log(school.term_id, work_of(1, each("2027-01-04", "2027-03-01"))))
    too_late = Edit.of(entry.work, work_of(1, "2027-05-29"))
    expect ann.send(Server.entries.update(entry.id, too_late)) fails e
      and e.message == "That day isn't in Spring."
  })
}

test "either parent can change a family's hours, and nobody else can" {
  play(() => {
    school = School()
    ((ann, alder), (bo, _)) = (school.family("Alder", "ann"), school.family("Birch", "bo"))
    (al, _) = invited("al", family_id: alder)
    entry = school.log(ann, 2)
    changing = Server.entries.update(entry.id, Edit.of(entry.work, work_of(3)))
    removing = Server.entries.remove(Seen.of(entry))

    expect bo.send(changing) fails e and e.kind is :not_found
    expect bo.send(removing) fails e and e.kind is :not_found
    expect school.cora.send(changing) fails e and e.kind is :forbidden
    expect school.log(school.cora, 2) fails e and e.message.contains("aren't in a family")
    expect anonymous().send(removing) fails e and e.kind is :signed_out
    expect al.send(changing).hours == 3
    expect ann.send(removing) fails e and e.code == "changed_elsewhere"
  })
}
