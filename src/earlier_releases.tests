// Each folder in earlier_releases/ is the data of a scene that was played on the last release
// before the change that it's named for. None can be made again with today's code, so keep their
// bytes.
import calls { Edit }
import test_tabs
import server/scenarios { wait }
import ./account { signed_in }
import ./entries
import ./families
import ./main { play_with_files }
import ./rows { Stay }
import ./terms
import ./test_school { School, statement, table_rows, work_of }
import ./test_shifts { gardening, listed_in, post_in }

with scenarios, test_tabs

fn play_on(files: [(Str, [u8])], scene: fn()) {
  paths = files.map(((name, _)) => "data/{name}")
  play_with_files(List.filled_by(paths.size, i => (paths[i][..], files[i].1[..])), () => {
    // Every scene's clients use the same idempotency keys, so the saved ones have to expire.
    wait(48h)
    scene()
  })
}

fn in_term(name: Str, work_day: Str) -> School {
  cora = signed_in("admin")
  listed = cora.send(Server.terms.list())
  term = listed.first_where(it => it.plan.name == name) else panic("it was saved")
  School { cora, term_id: term.id, work_day }
}

// Fall runs from September 1 to December 18, 2026, and Winter from December 1 to March 12. Both
// require 20 hours at $30. In Fall, Alder has 30 hours and gave 10, and Birch and then Cedar asked,
// with 12 and 8. In Winter, Birch has 4, and Al has changed Ann's 2 waiting hours to 20.
const before_terms_were_kept_apart = embed "earlier_releases/before_terms_were_kept_apart/"

test "terms that already overlap open with the figures that the earlier release showed" {
  play_on(before_terms_were_kept_apart, () => {
    expect in_term("Fall", "2026-12-05").overview_rows() == [
      "Alder 20 30 10 – – –",
      "Birch Asked 20 12 – 3 5 $150",
      "Cedar Asked 20 8 – 7 5 $150",
      "Dogwood 20 0 – – 20 $600",
    ]

    expect in_term("Winter", "2026-12-05").overview_rows() == [
      "Alder 20 0 – – 20 $600",
      "Birch 20 4 – – 16 $480",
      "Cedar 20 0 – – 20 $600",
      "Dogwood 20 0 – – 20 $600",
    ]
  })
}

test "they still work, and can be edited unless that leaves new dates overlapping" {
  play_on(before_terms_were_kept_apart, () => {
    (fall, winter) = (in_term("Fall", "2026-12-05"), in_term("Winter", "2026-12-05"))
    di = signed_in("di")
    _ = (fall.work(di, 3), winter.work(di, 2))
    fall.close()
    winter.edit_plan(plan => { plan.rate = 35 })
    expect winter.begin_on("2026-12-10") fails e and e.message.contains("overlap with Fall")
    expect winter.end_on("2027-03-13") fails e and e.message.contains("overlap with Fall")
    winter.begin_on("2026-12-19")
    expect [fall, winter].map(term => statement(di, term.term_id).standing.fee) == [510, 630]
  })
}

test "hours that were already saved keep their name until they're next edited" {
  play_on(before_terms_were_kept_apart, () => {
    al = signed_in("al")
    entry = copy statement(al).entries[0]
    expect entry.work.hours == 20 and entry.logged_by == "ann"
    _ = al.send(Server.entries.update(entry.id, Edit.of(entry.work, work_of(3))))
    expect statement(al).entries[0].logged_by == "al"
  })
}

test "it has no shifts and no credited hours, until a shift is posted and attended" {
  play_on(before_terms_were_kept_apart, () => {
    (fall, bo) = (in_term("Fall", "2026-12-05"), signed_in("bo"))
    expect listed_in(fall).is_empty()
    expect table_rows(bo.open_tab("/?term={fall.term_id}"))
      == ["Classroom Sep 10 12 bo Approved by Coordinator"]
    birch = copy fall.overview().families[1].id
    post_in(fall, gardening("2026-12-05")).credit([(birch, 3)])
    expect statement(bo, fall.term_id).standing.approved == 15
  })
}

// Fall is closed. In Spring, Dogwood's requirement was typed, a shift has credited Alder, and Cedar
// holds a place in another.
const before_families_had_dates = embed "earlier_releases/before_families_had_dates/"

test "families that were saved without dates have none, and every figure is as it was" {
  play_on(before_families_had_dates, () => {
    (fall, spring) = (in_term("Fall", "2026-12-05"), in_term("Spring", "2027-02-10"))
    listed = fall.cora.send(Server.families.list())
    expect listed.map(family => family.details.stay) == List.filled(4, Stay {})
    expect fall.overview_rows() == [
      "Alder 10 13 3 – – – –",
      "Birch Asked 10 5 – 3 2 $60 Paid (Birch)",
      "Cedar 10 0 – – 10 $300 $300 due (Cedar)",
      "Dogwood 10 0 – – 10 $300 $300 due (Dogwood)",
    ]

    expect spring.overview_rows() == [
      "Alder 10 14 4 – – – –",
      "Birch 10 4 – – 6 $180 –",
      "Cedar Asked 10 0 – 4 6 $180 3",
      "Dogwood 7 0 – – 7 $210 –",
    ]

    for family in listed { spring.set_days(family.id, first: "2027-03-01") }
    expect spring.required() == [6, 6, 6, 7]
    expect fall.required() == [10, 10, 10, 10]
  })
}

// Spring was closed with Alder starting on March 1 and Birch leaving on March 17, and Dogwood's
// requirement typed. Those two days were then cleared, and Cedar was given a first day of March 1.
const before_reopening_kept_requirements =
  embed "earlier_releases/before_reopening_kept_requirements/"

test "a term that was closed before its families' dates changed keeps its figures when reopened" {
  play_on(before_reopening_kept_requirements, () => {
    (fall, spring) = (in_term("Fall", "2026-12-05"), in_term("Spring", "2027-02-10"))
    expect fall.overview_rows() == [
      "Alder 10 0 – – 10 $300",
      "Birch 10 0 – – 10 $300",
      "Cedar 0 0 – – – –",
      "Dogwood 10 0 – – 10 $300",
    ]

    billed: List<Text> = [
      "Alder 6 8 2 – – – –",
      "Birch 5 4 – – 1 $30 Paid (Birch)",
      "Cedar Asked 10 0 – 2 8 $240 $240 due (Cedar)",
      "Dogwood 7 0 – – 7 $210 $210 due (Dogwood)",
    ]

    expect spring.overview_rows() == billed
    spring.reopen()
    spring.close()
    expect spring.overview_rows() == billed
  })
}
