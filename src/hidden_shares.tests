// A family learns its share when the term is closed. These follow one term from a parent's side.
import calls { Edit }
import test_tabs { css }
import server/scenarios { TestClient, wait }
import ./help
import ./main { play }
import ./rows { TermPlan }
import ./statements
import ./test_school { School, fall, figures, notices, table_rows }

with scenarios, test_tabs

data Story { school: School, birch: Text, bo: TestClient, cy: TestClient, di: TestClient }

// Fall requires 20 hours at $30. Alder has 30 and has given 10. Birch has 12, Cedar 8 and Dogwood
// none. Birch has asked.
fn Story.new() -> Story {
  school = School.starting_with(TermPlan { ..fall(), required: 20 })
  ((ann, _), (bo, birch)) = (school.late_family("Alder", "ann"), school.late_family("Birch", "bo"))
  ((cy, _), (di, _)) = (school.late_family("Cedar", "cy"), school.late_family("Dogwood", "di"))
  _ = (school.work(ann, 15), school.work(ann, 15), school.work(bo, 12), school.work(cy, 8))
  school.give(ann, 10)
  school.ask(bo)
  Story { school, birch, bo, cy, di }
}

fn Story.sent_to_birch(self) -> Text { @bo.post_call(Server.statements.of_family(none, none)).body }

fn Story.withdraw(self, parent: TestClient) { parent.send(Server.help.withdraw(@school.term_id)) }

// Cedar asks and catches up with Birch, and the term is closed.
fn Story.close_with_two_in_line(self) {
  @school.ask(@cy)
  _ = @school.work(@cy, 4)
  @school.close()
}

test "a family that has asked sees its fee before any help, and the coordinator sees its share" {
  play(() => {
    story = Story()
    home = story.bo.open_tab("/")
    expect home.is_visible("8 hours to go") and home.is_visible("Fee before any help")
    expect figures(home) == ["20", "12", "8", "$240"] and not home.is_visible("From the pool")
    expect home.is_visible("10 hours given to the pool this term")

    expect story.school.overview_rows()[1] == "Birch Asked 20 12 – 8 – –"
    office = story.school.cora.open_tab("/families/{story.birch}")
    expect figures(office) == ["20", "12", "8", "0", "$0"]
    expect office.is_visible("The pool covers the rest")
  })
}

test "it's sent the same, byte for byte, while others move its share" {
  play(() => {
    story = Story()
    (school, first) = (story.school, story.sent_to_birch())
    school.ask(story.cy)
    expect story.sent_to_birch() == first
    school.ask(story.di)
    expect story.sent_to_birch() == first
    story.withdraw(story.di)
    expect story.sent_to_birch() == first
    expect school.overview_rows()[1..3]
      == ["Birch Asked 20 12 – 3 5 $150", "Cedar Asked 20 8 – 7 5 $150"]

    _ = school.work(story.cy, 4)
    expect story.sent_to_birch() == first
    expect school.overview_rows()[1..3]
      == ["Birch Asked 20 12 – 5 3 $90", "Cedar Asked 20 12 – 5 3 $90"]
  })
}

test "closing the term shows each family its share" {
  play(() => {
    story = Story()
    story.close_with_two_in_line()
    for parent in [story.bo, story.cy] {
      home = parent.open_tab("/")
      expect figures(home) == ["20", "12", "5", "3", "$90"]
      expect home.is_visible("3 hours missed") and home.is_visible("Final fee")
      expect home.is_visible("The pool covers 5 hours.") and not home.screen().contains("any help")
    }

    unhelped = story.di.open_tab("/")
    expect unhelped.is_visible("20 hours missed") and figures(unhelped) == ["20", "0", "20", "$600"]
  })
}

test "reopening hides the share and the balance, but not what was paid" {
  play(() => {
    story = Story()
    school = story.school
    story.close_with_two_in_line()
    school.record_payment(story.birch, 90)
    home = story.bo.open_tab("/")
    school.reopen()
    wait(5s)
    expect figures(home) == ["20", "12", "8", "$240", "$90"] and notices(home) == []
    expect home.is_visible("8 hours to go") and home.is_visible("Fee before any help")

    reopened = story.sent_to_birch()
    story.withdraw(story.cy)
    expect story.sent_to_birch() == reopened

    school.close()
    wait(5s)
    expect figures(home) == ["20", "12", "8", "0", "$0", "$90"] and home.is_visible("Final fee")
    expect notices(home) == ["The school owes a refund of $90 for Fall."]
    cedar = story.cy.open_tab("/")
    expect cedar.is_visible("8 hours missed") and figures(cedar) == ["20", "12", "8", "$240"]
  })
}
